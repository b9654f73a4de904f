// What each operator means, in cases that were worked out by hand.
import ../rules {
  Rule, all_of, always, any_of, at_least, between, eventually, holds, negate, once, since, until,
  within,
}
import ./model { History, Truth, entries_of, second }

fn a() -> Rule<Char> { holds('a') }
fn b() -> Rule<Char> { holds('b') }
fn c() -> Rule<Char> { holds('c') }

fn truth(rule: Rule<Char>, script: Str, now: Int) -> Truth {
  History { entries: entries_of(script), now: second(now) }.truth(rule)
}

test "connectives are decided as soon as their parts allow" {
  expect truth(all_of([]), "0", 0) == :yes and truth(any_of([]), "0", 0) == :no
  expect truth(negate(a()), "0b 1a", 1) == :yes
  expect truth(all_of([eventually(b()), a()]), "0", 0) == :no
  expect truth(all_of([eventually(b()), a()]), "0a", 0) == :unknown
  expect truth(any_of([eventually(b()), a()]), "0a", 0) == :yes
}

test "a window includes both of its ends" {
  rule = eventually(a(), between(2s, 5s))
  expect truth(rule, "0 2a", 2) == :yes and truth(rule, "0 5 5a", 5) == :yes
  expect truth(rule, "0 1a", 5) == :unknown and truth(rule, "0 1a", 6) == :no
  expect truth(rule, "0 6a", 6) == :no
}

test "always is satisfied only when its window is over" {
  expect truth(always(a()), "0a 1a", 999) == :unknown and truth(always(a()), "0a 1", 1) == :no
  expect truth(always(a(), within(5s)), "0a", 5) == :unknown
  expect truth(always(a(), within(5s)), "0a 6", 6) == :yes
  expect truth(always(a(), at_least(2s)), "0 1 2a", 9) == :unknown
}

test "until needs its hold from the start, but not at the goal" {
  expect truth(until(a(), b()), "0a 1a 2b", 2) == :yes and truth(until(a(), b()), "0b", 0) == :yes
  expect truth(until(a(), b()), "0a 1a", 9) == :unknown
  expect truth(until(a(), b()), "0a 1 2b", 2) == :no
  expect truth(until(a(), b(), at_least(2s)), "0a 1b", 1) == :no
  expect truth(until(a(), b(), between(2s, 3s)), "0a 1ab 3b", 3) == :yes
}

test "since needs its hold up to now, but not at the goal" {
  rule = always(c().implies(since(a(), b(), between(1s, 3s))))
  expect truth(rule, "0b 1a 3ac", 3) == :unknown
  expect truth(rule, "0b 1 3ac", 3) == :no and truth(rule, "0b 3c", 3) == :no
  expect truth(rule, "0b 4ac", 4) == :no and truth(rule, "0b 0ac", 0) == :no
}

test "events at one time are still in order" {
  expect truth(always(a().implies(once(b()))), "0b 0a", 0) == :unknown
  expect truth(always(a().implies(once(b()))), "0a 0b", 0) == :no
  expect truth(always(a().implies(eventually(b(), within(1s)))), "0b 0a", 2) == :no
}

test "a look back can wait for the future" {
  rule = eventually(all_of([c(), once(all_of([a(), eventually(b())]))]))
  expect truth(rule, "0a 1c", 1) == :unknown and truth(rule, "0a 1c 2b", 2) == :yes
}

test "an impossible rule stays undecided while its window is open" {
  rule = eventually(all_of([a(), negate(a())]), within(5s))
  expect truth(rule, "0a", 5) == :unknown and truth(rule, "0a", 6) == :no
}
