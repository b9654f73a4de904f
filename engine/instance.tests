import random { Rng }

import ../rules {
  Rule, all_of, always, any_of, at_least, between, eventually, holds, negate, once, since, until,
  within,
}
import ../tests/justification { expect_justified }
import ../tests/model { Entry, History, second, truth_of }
import ../tests/samples {
  meets, random_gap, random_lasting_rule, random_odds, random_repeating_rule, random_obligation,
  random_repeating_words, random_rule, random_word,
}
import ../tests/scripted { Note, has_letter }
import ./evaluator { smallest_burst }
import ./plan { plan_for }

fn Instance.advance(edit self, to: Moment) -> Verdict<Event> {
  while @next_alarm() is some(alarm) and alarm < to {
    verdict = @wake()
    if verdict is not :undecided { return verdict }
  }

  :undecided
}

fn Instance.compact(edit self) {
  edit root = @root else panic("there has been an event")
  @evaluator.compact(0, (edit compaction) => compaction.move(edit root))
}

// Runs an instance until it has a verdict, and checks it against the model after each call. Short
// streams seldom need a compaction, so this forces them. Returns true if one of those merged.
fn check_with_compactions(edit rng: Rng, rule: Rule<Char>, words: [Text]) -> Bool {
  plan = plan_for(rule)
  var instance = Instance<Note>.new(plan), verdict = Verdict<Note>.undecided, has_merged = false
  var history = History { entries: [], now: Moment.epoch() }
  for word in words {
    history.entries.push(Entry { at: history.now, word })
    verdict = instance.observe(plan, history.now, Note { key: 0, word }, has_letter)
    expect truth_of(verdict) == history.truth(rule)
    if verdict is not :undecided { break }

    if rng.chance(0.3) {
      instance.compact()
      if instance.evaluator.circuit.compacted_size < instance.evaluator.circuit.size() {
        has_merged = true
      }
    }

    history.now += random_gap(edit rng)
    verdict = instance.advance(history.now)
    expect truth_of(verdict) == history.truth(rule)
    if verdict is not :undecided { break }
  }

  if verdict is :undecided {
    verdict = instance.close(history.now)
    history.has_ended = true
  }

  expect truth_of(verdict) == History { ..history, has_ended: true }.truth(rule)
  expect_justified(verdict, rule, 0, history)
  has_merged
}

test "an instance agrees with the model and is justified, whenever it's compacted" (seed: Int) {
  var rng = random.new(seed)
  for _ in 0..20 {
    rule = random_lasting_rule(edit rng)
    odds = random_odds(edit rng)
    words = List.filled_by(rng.between(1, 30), _ => random_word(edit rng, odds))
    _ = check_with_compactions(edit rng, rule, words)
  }
}

test "a witness that has been through a merge is justified" (seed: Int) {
  var rng = random.new(seed), merged_runs = 0
  for _ in 0..500 {
    rule = random_repeating_rule(edit rng)
    words = random_repeating_words(edit rng, 25)
    if check_with_compactions(edit rng, rule, words) { merged_runs += 1 }
    if merged_runs == 5 { break }
  }

  expect merged_runs == 5
}

fn has(letter: Char) -> Rule<Char> { holds(letter) }

// No event has x, y or z, so these obligations stay open for good.
fn awaits(letter: Char) -> Rule<Char> { eventually(holds(letter)) }
fn a_awaits_x() -> Rule<Char> { has('a').implies(awaits('x')) }
fn b_awaits_y() -> Rule<Char> { has('b').implies(awaits('y')) }

// Returns the most gates that a rule needs, when it's asked about each event in a stream with one a
// second. The outer operators keep the instance from ever being decided.
fn most_gates(rule: Rule<Char>, odds: [F64], event_count: Int) -> Int {
  plan = plan_for(always(any_of([rule, awaits('z')])))
  var instance = Instance<Text>.new(plan), rng = random.new(1), most = 0
  for n in 0..event_count {
    at = Moment.epoch() + n * 1s
    expect instance.advance(at) is :undecided
    expect instance.observe(plan, at, random_word(edit rng, odds), meets) is :undecided
    most = max(most, instance.evaluator.circuit.size())
  }

  most
}

test "obligations that stay open don't pile up" {
  set_time_limit(120s)
  rules: List<Rule<Char>> = [
    a_awaits_x(),
    all_of([a_awaits_x(), b_awaits_y()]),
    always(all_of([a_awaits_x(), b_awaits_y(), has('c').implies(awaits('w'))])),
    eventually(always(a_awaits_x())),
    until(a_awaits_x(), all_of([has('b'), awaits('y')])),
    until(a_awaits_x(), all_of([has('b'), awaits('y')]), between(2s, 5s)),
    since(a_awaits_x(), all_of([has('b'), awaits('y')])),
    since(a_awaits_x(), all_of([has('b'), awaits('y')]), at_least(3s)),
    once(awaits('x'), between(1s, 5s)),
    always(any_of([eventually(has('a'), within(3s)), awaits('x')])),
    always(eventually(a_awaits_x(), between(2s, 6s))),
  ]

  for rule in rules { expect most_gates(rule, [0.5, 0.5, 0.5, 0.5], 5000) < 600 }
}

// Of 6,000 rules of each sort, none needed 800 gates. Deeper rules over obligations can need far
// more, as README.md says.
test "random rules don't pile up, nor does any one operator over obligations" {
  set_time_limit(120s)
  var rng = random.new(each(0..100))
  for rule in [random_lasting_rule(edit rng), random_rule(edit rng, 1, random_obligation)] {
    expect most_gates(rule, random_odds(edit rng), 2500) < 1000
  }
}

// This random rule levels off at 700 gates. It kept growing while `x and x` had a class of its own.
test "windows over copies of one open obligation don't pile up" {
  is_stale = negate(since(has('c'), has('b'), within(6s)))
  hold = any_of([has('a'), has('b'), once(has('b'), within(6s))])
  goal = until(always(has('c')), is_stale, at_least(3s))
  rule = eventually(negate(since(hold, goal, within(3s))), between(2s, 4s))
  expect most_gates(rule, [0.5, 0.5, 1.0, 0.0], 4000) < 1000
}

// This random rule levels off at 450 gates. It took ten times that while a repeat at the very end
// of a chain, as a closed window leaves, went unnoticed.
test "closed windows over the same open obligations don't pile up" {
  hold =
    until(all_of([has('c'), always(negate(has('x')))]), all_of([has('a'), awaits('z')]), within(6s))
  rule = always(negate(since(hold, negate(has('c').implies(awaits('x'))), within(6s))))
  expect most_gates(rule, [0.7, 0.03, 0.7, 0.15], 3000) < 1000
}

// Condition n asks for something that never comes, and an event is the conditions that it meets.
fn request(n: Int) -> Rule<Int> { holds(n).implies(eventually(holds(-1))) }
fn offer(n: Int) -> Rule<Int> { all_of([holds(n), eventually(holds(-1))]) }
fn is_listed(conditions: List<Int>, n: Int) -> Bool { conditions.has(n) }

// Each has its own operator for each kind of request, and so as many kinds of open obligation.
fn rules_with_kinds(kinds: Size) -> List<Rule<Int>> {
  requests = all_of(List.filled_by(kinds, request))
  offers = any_of(List.filled_by(kinds, offer))
  [always(requests), eventually(offers), until(requests, offers), always(always(requests))]
}

// Fails if the circuit is much larger anywhere in the stream than it got in the first fifth.
fn expect_levels_off(rule: Rule<Int>, events: [List<Int>]) {
  plan = plan_for(rule)
  var instance = Instance<List<Int>>.new(plan), early_peak = 0
  for n, event in events {
    expect instance.observe(plan, Moment.epoch(), event, is_listed) is :undecided
    if n < events.size / 5 {
      early_peak = max(early_peak, instance.evaluator.circuit.size())
    }

    expect instance.evaluator.circuit.size() <= 2 * early_peak
  }
}

test "obligations that come in turn don't pile up, however many kinds there are" {
  set_time_limit(120s)
  kinds = each(3, 33, 40, 70)
  requests = all_of(List.filled_by(kinds, request))
  nested: List<Rule<Int>> = [
    always(eventually(always(requests))),
    always(until(requests, offer(0))),
    always(any_of([since(requests, offer(0)), eventually(holds(-1))])),
  ]

  events = List.filled_by(30 * kinds, n => copy [n % kinds][..])
  for rule in rules_with_kinds(kinds) + nested { expect_levels_off(rule, events) }
}

test "obligations that come in any order don't pile up" {
  set_time_limit(120s)
  var rng = random.new(1)
  events = List.filled_by(3000, _ => copy [rng.below(40)][..])
  for rule in rules_with_kinds(40) { expect_levels_off(rule, events) }
}

test "obligations that come in ever new combinations don't pile up" {
  set_time_limit(120s)
  var rng = random.new(1)
  kinds = List.filled_by(20, n => n)
  events = List.filled_by(2000, _ => kinds.filter(_ => rng.chance(0.5)))
  for rule in rules_with_kinds(kinds.size) { expect_levels_off(rule, events) }
}

test "a burst's gates are freed when it's answered" {
  plan = plan_for(always(has('a').implies(eventually(has('b'), within(5s)))))
  var instance = Instance<Text>.new(plan)
  for _ in 0..5000 { _ = instance.observe(plan, Moment.epoch(), "a", meets) }
  expect instance.observe(plan, Moment.epoch(), "b", meets) is :undecided
  expect instance.evaluator.circuit.size() < 10 and instance.next_alarm() is none
}

test "a burst's gates are freed when its windows close in silence" {
  plan = plan_for(always(has('a').implies(always(negate(has('x')), within(5s)))))
  var instance = Instance<Text>.new(plan)
  for _ in 0..5000 { _ = instance.observe(plan, Moment.epoch(), "a", meets) }
  expect instance.advance(Moment.epoch() + 6s) is :undecided
  expect instance.evaluator.circuit.size() < 10 and instance.next_alarm() is none
}

// What a compaction has to go through.
fn Instance.bulk(self) -> Int { @evaluator.circuit.size() + @evaluator.entry_count() }

test "compactions cost no more than a multiple of what the events built, however full the windows" {
  set_time_limit(120s)
  var rng = random.new(each(0..40))
  plan = plan_for(always(any_of([random_lasting_rule(edit rng), awaits('z')])))
  odds = random_odds(edit rng)
  var instance = Instance<Text>.new(plan), built = 0, compacted = 0
  for n in 0..4000 {
    at = Moment.epoch() + n * 1ms
    (gates, bulk) = (instance.evaluator.circuit.size(), instance.bulk())
    expect instance.advance(at) is :undecided
    expect instance.observe(plan, at, random_word(edit rng, odds), meets) is :undecided
    built += max(1, instance.bulk() - bulk)
    if instance.evaluator.circuit.size() < gates { compacted += bulk }
  }

  expect compacted <= 20 * built
}

test "whatever the rule, a burst's gates are freed once it has left the windows" {
  set_time_limit(120s)
  var rng = random.new(each(0..60))
  for rule in [random_lasting_rule(edit rng), random_rule(edit rng, 1, random_obligation)] {
    plan = plan_for(always(any_of([rule, awaits('z')])))
    odds = random_odds(edit rng)
    var instance = Instance<Text>.new(plan)

    // Silence follows, or else a trickle of one event a second.
    trickle = List.filled_by(if rng.chance(0.5) { 0 } else { 60 }, n => second(n))
    for at in List.filled(1500, second(0)) + trickle {
      expect instance.advance(at) is :undecided
      expect instance.observe(plan, at, random_word(edit rng, odds), meets) is :undecided
    }

    expect instance.advance(second(60)) is :undecided
    expect instance.evaluator.circuit.size() < 1000
  }
}

test "small bursts don't keep setting off compactions of a large circuit" {
  set_time_limit(120s)
  recently = holds(-2).implies(once(holds(99), at_least(1ms)))
  plan = plan_for(always(all_of([all_of(List.filled_by(70, request)), recently])))
  var instance = Instance<List<Int>>.new(plan), compacted = 0
  for kind in 0..70 { _ = instance.observe(plan, second(0), [kind], is_listed) }
  for n in 0..50 {
    for _ in 0..smallest_burst { _ = instance.observe(plan, second(n), [99], is_listed) }
    expect instance.advance(second(n + 1)) is :undecided
    if instance.evaluator.most_entries == 0 { compacted += instance.evaluator.circuit.size() }
  }

  expect compacted <= 10 * instance.evaluator.circuit.size()
}
