// Exactly what's cited for the commonest kinds of rule.
import ../rules { Rule, all_of, always, between, eventually, holds, once, since, until, within }
import ./model { second }
import ./scripted { describe, monitor_for, play }

fn outcome(rule: Rule<Char>, script: Str) -> Text {
  var monitor = monitor_for(rule)
  _ = play(edit monitor, 1, script)
  _ = monitor.advance(second(99))
  describe(monitor.close(1))
}

fn after_r(rule: Rule<Char>) -> Rule<Char> { always(holds('r').implies(rule)) }

test "one event is enough to break an always, or to meet an eventually" {
  expect outcome(always(holds('a')), "0a 1a 2x 3x") == "violated at 2: 2x"
  expect outcome(eventually(holds('a')), "0x 1x 2a 3a") == "satisfied at 2: 2a"
}

test "a window that elapses cites its start and its deadline" {
  rule = always(holds('a'), within(5s))
  expect outcome(rule, "0a 1a 2a") == "satisfied at 5: 0a, deadline 5 from 0a"
}

test "a broken until cites its start and the break" {
  rule = after_r(until(holds('h'), holds('g'), between(2s, 5s)))
  expect outcome(rule, "0x 1rh 2h 3h 4x") == "violated at 4: 1rh, 4x"
}

test "a failed since cites the break, if there was one" {
  rule = after_r(since(holds('h'), holds('g')))
  expect outcome(rule, "0g 1h 2x 3h 4rh") == "violated at 4: 2x, 4rh"
  expect outcome(after_r(once(holds('g'), within(2s))), "0g 1r 3r") == "violated at 3: 3r"
}

test "a chain of causes is cited whole" {
  rule = eventually(all_of([holds('r'), once(holds('p')), eventually(holds('a'), within(5s))]))
  expect outcome(rule, "0p 1x 2r 3x 4a") == "satisfied at 4: 0p, 2r, 4a"
}

test "an inner obligation that outlasts its outer window is cited too" {
  rule = eventually(all_of([holds('r'), eventually(holds('a'), within(10s))]), within(5s))
  expect outcome(rule, "0x 3r") == "violated at 13: 0x, deadline 5 from 0x, deadline 13 from 3r"
}
