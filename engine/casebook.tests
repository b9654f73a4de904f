import random { Rng }

import ../rules { Rule, all_of, any_of, eventually, holds }
import ../tests/justification { expect_breach_justified }
import ../tests/model { Entry, History, Truth, second }
import ../tests/samples {
  meets, random_gap, random_lasting_rule, random_obligation, random_odds, random_repeating_rule,
  random_repeating_words, random_rule, random_word,
}
import ../tests/scripted { Note, has_letter }
import ./plan { plan_for }

// `open` has the positions of the cases that the model hasn't settled.
type Trial { rule: Rule<Char>, casebook: Casebook<Note>, history: History, open: List<Int> = [] }

// The outcome has to settle just the cases that the model now does, and in the same way.
fn Trial.check(edit self, outcome: Outcome<Note>) {
  truths = @history.truths(@rule)
  expect outcome.kept == @open.count(position => truths[position] == :yes)
  expect outcome.breached.map(case => case.opened_by.position).sorted()
    == @open.filter(position => truths[position] == :no)
  for case in outcome.breached {
    expect_breach_justified(case.witness, @rule, 0, case.opened_by.position, @history)
  }

  @open.retain(position => truths[position] == :unknown)
  expect @casebook.opening_events().map(seen => seen.position).sorted() == @open
}

// Short streams seldom need a compaction, so this forces them.
fn check_with_compactions(edit rng: Rng, rule: Rule<Char>, words: [Text]) {
  plan = plan_for(rule)
  trigger_odds = [0.1, 0.5, 1.0][rng.below(3)]
  history = History { entries: [], now: Moment.epoch() }
  var trial = Trial { rule, casebook: Casebook<Note>.new(), history }
  for position, word in words {
    at = trial.history.now
    opens_case = rng.chance(trigger_odds)
    trial.history.entries.push(Entry { at, word })
    if opens_case { trial.open.push(position) }
    sighting = Frozen.of(Sighting { position, at, event: Note { key: 0, word } })
    trial.check(trial.casebook.observe(plan, sighting, opens_case, Tester { meets: has_letter }))
    if rng.chance(0.3) { trial.casebook.compact() }

    next = at + random_gap(edit rng)
    while trial.casebook.next_alarm() is some(alarm) and alarm < next {
      trial.history.now = alarm + 1us
      trial.check(trial.casebook.wake())
    }

    trial.history.now = next
    trial.check(Outcome {})
  }

  trial.history.has_ended = true
  trial.check(trial.casebook.close(trial.history.now))
}

fn Casebook.compact(edit self) {
  edit contents = @contents else return
  contents.evaluator.compact(
    contents.open.size,
    (edit compaction) => move_cases(edit contents.open, edit compaction),
  )
}

test "each case agrees with the model and is justified, whenever it's compacted" (seed: Int) {
  var rng = random.new(seed)
  for _ in 0..5 {
    rule = random_lasting_rule(edit rng)
    odds = random_odds(edit rng)
    words = List.filled_by(rng.between(1, 25), _ => random_word(edit rng, odds))
    check_with_compactions(edit rng, rule, words)
  }
}

test "a breach is of its own case, even where obligations are merged" (seed: Int) {
  var rng = random.new(seed)
  for _ in 0..5 {
    rule = random_repeating_rule(edit rng)
    words = random_repeating_words(edit rng, 20)
    check_with_compactions(edit rng, rule, words)
  }
}

fn expect_blank_unless_open(casebook: Casebook<Text>) {
  expect casebook.open_count() > 0 or casebook == Casebook<Text>.new()
}

test "a rule that doesn't look back holds nothing while it has no open case" (seed: Int) {
  var rng = random.new(seed)
  for _ in 0..20 {
    plan = plan_for(random_lasting_rule(edit rng))
    if not plan.pasts.is_empty() { continue }

    odds = random_odds(edit rng)
    var casebook = Casebook<Text>.new(), at = Moment.epoch()
    for position in 0..60 {
      sighting = Frozen.of(Sighting { position, at, event: random_word(edit rng, odds) })
      _ = casebook.observe(plan, sighting, rng.chance(0.3), Tester { meets })
      expect_blank_unless_open(casebook)

      at += random_gap(edit rng)
      while casebook.next_alarm() is some(alarm) and alarm < at {
        _ = casebook.wake()
        expect_blank_unless_open(casebook)
      }
    }
  }
}

// Opens a case at an event, and returns how many gates there then are.
fn open_at(edit casebook: Casebook<Text>, plan: Plan<Char>, n: Int, word: Str) -> Int {
  while casebook.next_alarm() is some(alarm) and alarm < second(n) { _ = casebook.wake() }
  _ = casebook.observe(
    plan,
    Frozen.of(Sighting<Text> { position: n, at: second(n), event: word }),
    true,
    Tester { meets },
  )
  casebook.contents?.evaluator.circuit.size() else 0
}

// No event has w, so a case stays open for good unless a k keeps it.
fn open_until_k(take rule: Rule<Char>) -> Rule<Char> {
  never_known = eventually(holds('w'))
  any_of([
    all_of([any_of([rule, never_known]), never_known]),
    all_of([holds('n'), eventually(holds('k'))]),
  ])
}

test "whatever the rule, settled cases leave no gates behind an old one" {
  set_time_limit(120s)
  var rng = random.new(each(0..50))
  for rule in [random_lasting_rule(edit rng), random_rule(edit rng, 1, random_obligation)] {
    plan = plan_for(open_until_k(rule))
    odds = random_odds(edit rng)
    var casebook = Casebook<Text>.new()
    for n in 0..2000 {
      word = random_word(edit rng, odds) + if n == 0 { "" } else if n % 3 == 0 { "nk" } else { "n" }
      expect open_at(edit casebook, plan, n, word) < 1500 and 1 <= casebook.open_count() <= 3
    }
  }
}

test "whatever the rule, gates are linear in open cases, and are freed when those settle" {
  set_time_limit(120s)
  var rng = random.new(each(0..30))
  for rule in [random_lasting_rule(edit rng), random_rule(edit rng, 1, random_obligation)] {
    plan = plan_for(open_until_k(rule))
    odds = random_odds(edit rng)
    var casebook = Casebook<Text>.new()
    for n in 0..2000 {
      expect open_at(edit casebook, plan, n, random_word(edit rng, odds) + "n") < 1000 + 100 * n
    }

    expect casebook.open_count() == 2000
    expect open_at(edit casebook, plan, 2000, "nk") < 1500 and casebook.open_count() == 0
  }
}
