// Exactly what's cited for the commonest kinds of rule.
import ../rules { Rule, all_of, always, between, eventually, holds, once, since, until, within }
import ./model { second }
import ./scripted { describe, monitor_for, play }

fn outcome(rule: Rule<Char>, script: Str) -> Text {
  var monitor = monitor_for(rule)
  _ = play(edit monitor, 1, script)
  _ = monitor.advance(second(99))
  describe(monitor.close(1))
}

fn after_r(rule: Rule<Char>) -> Rule<Char> { always(holds('r').implies(rule)) }

test "one event is enough to break an always, or to meet an eventually" {
  expect outcome(always(holds('a')), "0a 1a 2x 3x") == "violated at 2: 2x"
  expect outcome(eventually(holds('a')), "0x 1x 2a 3a") == "satisfied at 2: 2a"
}

test "a window that elapses cites its start and its deadline" {
  rule = always(holds('a'), within(5s))
  expect outcome(rule, "0a 1a 2a") == "satisfied at 5: 0a, deadline 5 from 0a"
}

test "a broken until cites its start and the break" {
  rule = after_r(until(holds('h'), holds('g'), between(2s, 5s)))
  expect outcome(rule, "0x 1rh 2h 3h 4x") == "violated at 4: 1rh, 4x"
}

test "a failed since cites the break, if there was one" {
  rule = after_r(since(holds('h'), holds('g')))
  expect outcome(rule, "0g 1h 2x 3h 4rh") == "violated at 4: 2x, 4rh"
  expect outcome(after_r(once(holds('g'), within(2s))), "0g 1r 3r") == "violated at 3: 3r"
}

test "a chain of causes is cited whole" {
  rule = eventually(all_of([holds('r'), once(holds('p')), eventually(holds('a'), within(5s))]))
  expect outcome(rule, "0p 1x 2r 3x 4a") == "satisfied at 4: 0p, 2r, 4a"
}

test "an inner obligation that outlasts its outer window is cited too" {
  rule = eventually(all_of([holds('r'), eventually(holds('a'), within(10s))]), within(5s))
  expect outcome(rule, "0x 3r") == "violated at 13: 0x, deadline 5 from 0x, deadline 13 from 3r"
}

test "a procedure of forty steps, each with its own deadline, gets its verdict" {
  var rule = holds('z')
  for _ in 0..20 {
    rule = until(holds('a'), until(holds('b'), rule, within(5s)), within(5s))
  }

  script = List.filled_by(20, n => "{2 * n}a {2 * n + 1}b ").join("")
  expect outcome(rule, "{script} 40z") == "satisfied at 40: 40z"
}

// Each stretch is long enough to be compacted and merged many times, with no help from the test.
fn stretch(at: Int, words: [Str]) -> Text { words.map(word => "{at}{word} ").join("").repeat(200) }

test "of many merged requests, the first that went unanswered is cited" {
  rule = always(all_of([
    holds('p').implies(eventually(holds('x'))),
    holds('q').implies(eventually(holds('y'))),
  ]))
  requests = "0p 1q {stretch(2, ["q", "p", "pq"])}"
  expect outcome(rule, "{requests} 3x") == "violated at 99: 1q, end 99"
  expect outcome(rule, "{requests} 3y") == "violated at 99: 0p, end 99"
  expect outcome(rule, "{requests} 3xy 4q {stretch(5, ["p", "q"])} 6x")
    == "violated at 99: 4q, end 99"
}

test "of many merged goals, an until cites the first and a since cites the last" {
  hold = holds('h').implies(eventually(holds('x')))
  goal = all_of([holds('g'), eventually(holds('y'))])
  script = "0h 1g {stretch(2, ["h", "g"])} 3g 4h 5r 6y 7x"
  expect outcome(until(hold, goal), script) == "satisfied at 7: 1g, 6y, 7x"
  expect outcome(eventually(all_of([holds('r'), since(hold, goal)])), script)
    == "satisfied at 7: 3g, 5r, 6y, 7x"
}
