import random

import ../rules {
  Rule, all_of, always, any_of, at_least, between, eventually, holds, negate, once, since, until,
  within,
}
import ../tests/model { Entry, History, Truth, truth_of }
import ../tests/samples { meets, random_gap, random_lasting_rule, random_odds, random_word }
import ./plan { plan_for }

fn Instance.advance(edit self, to: Moment) -> Verdict<Event> {
  while @next_alarm() is some(alarm) and alarm < to {
    verdict = @wake()
    if verdict is not :undecided { return verdict }
  }

  :undecided
}

// Short streams seldom need a compaction, so this forces them.
test "an instance agrees with the model, whenever it's compacted" (seed: Int) {
  var rng = random.new(seed)
  for _ in 0..20 {
    rule = random_lasting_rule(edit rng)
    odds = random_odds(edit rng)
    plan = plan_for(rule)
    var instance = Instance<Text>.new(plan), verdict = Verdict<Text>.undecided
    var history = History { entries: [], now: Moment.epoch() }
    for _ in 0..rng.between(1, 30) {
      word = random_word(edit rng, odds)
      history.entries.push(Entry { at: history.now, word })
      verdict = instance.observe(plan, history.now, word, meets)
      expect truth_of(verdict) == history.truth(rule)
      if verdict is not :undecided { break }

      if rng.chance(0.3) { _ = instance.compact() }
      history.now += random_gap(edit rng)
      verdict = instance.advance(history.now)
      expect truth_of(verdict) == history.truth(rule)
      if verdict is not :undecided { break }
    }

    if verdict is :undecided { verdict = instance.close(history.now) }
    history.has_ended = true
    expect truth_of(verdict) == history.truth(rule)
  }
}

fn has(letter: Char) -> Rule<Char> { holds(letter) }

// No event has x, y or z, so these obligations stay open for good.
fn awaits(letter: Char) -> Rule<Char> { eventually(holds(letter)) }
fn a_awaits_x() -> Rule<Char> { has('a').implies(awaits('x')) }
fn b_awaits_y() -> Rule<Char> { has('b').implies(awaits('y')) }

// Returns the most gates that a rule needs, when it's asked about each event in a stream with one a
// second. The outer operators keep the instance from ever being decided.
fn most_gates(rule: Rule<Char>, odds: [F64], event_count: Int) -> Int {
  plan = plan_for(always(any_of([rule, awaits('z')])))
  var instance = Instance<Text>.new(plan), rng = random.new(1), most = 0
  for n in 0..event_count {
    at = Moment.epoch() + n * 1s
    expect instance.advance(at) is :undecided
    expect instance.observe(plan, at, random_word(edit rng, odds), meets) is :undecided
    most = max(most, instance.circuit.size())
  }

  most
}

test "obligations that stay open don't pile up" {
  set_time_limit(120s)
  rules: List<Rule<Char>> = [
    a_awaits_x(),
    all_of([a_awaits_x(), b_awaits_y()]),
    always(all_of([a_awaits_x(), b_awaits_y(), has('c').implies(awaits('w'))])),
    eventually(always(a_awaits_x())),
    until(a_awaits_x(), all_of([has('b'), awaits('y')])),
    until(a_awaits_x(), all_of([has('b'), awaits('y')]), between(2s, 5s)),
    since(a_awaits_x(), all_of([has('b'), awaits('y')])),
    since(a_awaits_x(), all_of([has('b'), awaits('y')]), at_least(3s)),
    once(awaits('x'), between(1s, 5s)),
    always(any_of([eventually(has('a'), within(3s)), awaits('x')])),
    always(eventually(a_awaits_x(), between(2s, 6s))),
  ]

  for rule in rules { expect most_gates(rule, [0.5, 0.5, 0.5, 0.5], 5000) < 600 }
}

// This random rule levels off at 700 gates. It kept growing while `x and x` had a class of its own.
test "windows over copies of one open obligation don't pile up" {
  is_stale = negate(since(has('c'), has('b'), within(6s)))
  hold = any_of([has('a'), has('b'), once(has('b'), within(6s))])
  goal = until(always(has('c')), is_stale, at_least(3s))
  rule = eventually(negate(since(hold, goal, within(3s))), between(2s, 4s))
  expect most_gates(rule, [0.5, 0.5, 1.0, 0.0], 4000) < 1000
}

test "a burst's gates are freed when it's answered" {
  plan = plan_for(always(has('a').implies(eventually(has('b'), within(5s)))))
  var instance = Instance<Text>.new(plan)
  for _ in 0..5000 { _ = instance.observe(plan, Moment.epoch(), "a", meets) }
  expect instance.observe(plan, Moment.epoch(), "b", meets) is :undecided
  expect instance.circuit.size() < 10 and instance.next_alarm() is none
}
