import random { Rng }

import ../rules { Rule }
import ../tests/justification { expect_breach_justified }
import ../tests/model { Entry, History, Truth }
import ../tests/samples {
  random_answers, random_gap, random_lasting_rule, random_odds, random_repeating_rule, random_word,
}
import ../tests/scripted { Note, has_letter }
import ./plan { plan_for }

// `open` has the positions of the cases that the model hasn't settled.
type Trial { rule: Rule<Char>, casebook: Casebook<Note>, history: History, open: List<Int> = [] }

// The outcome has to settle just the cases that the model now does, and in the same way.
fn Trial.check(edit self, outcome: Outcome<Note>) {
  truths = @history.truths(@rule)
  expect outcome.kept == @open.count(position => truths[position] == :yes)
  expect outcome.breached.map(case => case.opened_by.position).sorted()
    == @open.filter(position => truths[position] == :no)
  for case in outcome.breached {
    expect_breach_justified(case.witness, @rule, 0, case.opened_by.position, @history)
  }

  @open.retain(position => truths[position] == :unknown)
  expect @casebook.opening_events().map(seen => seen.position).sorted() == @open
}

// Short streams seldom need a compaction, so this forces them.
fn check_with_compactions(edit rng: Rng, rule: Rule<Char>, words: [Text]) {
  plan = plan_for(rule)
  trigger_odds = [0.1, 0.5, 1.0][rng.below(3)]
  history = History { entries: [], now: Moment.epoch() }
  var trial = Trial { rule, casebook: Casebook<Note>.new(plan), history }
  for position, word in words {
    at = trial.history.now
    opens_case = rng.chance(trigger_odds)
    trial.history.entries.push(Entry { at, word })
    if opens_case { trial.open.push(position) }
    sighting = Frozen.of(Sighting { position, at, event: Note { key: 0, word } })
    trial.check(trial.casebook.observe(plan, sighting, opens_case, has_letter))
    if rng.chance(0.3) { trial.casebook.compact() }

    next = at + random_gap(edit rng)
    while trial.casebook.next_alarm() is some(alarm) and alarm < next {
      trial.history.now = alarm + 1us
      trial.check(trial.casebook.wake())
    }

    trial.history.now = next
    trial.check(Outcome {})
  }

  trial.history.has_ended = true
  trial.check(trial.casebook.close(trial.history.now))
}

fn Casebook.compact(edit self) {
  @evaluator.compact(@open.size, (edit compaction) => move_cases(edit @open, edit compaction))
}

test "each case agrees with the model and is justified, whenever it's compacted" (seed: Int) {
  var rng = random.new(seed)
  for _ in 0..5 {
    rule = random_lasting_rule(edit rng)
    odds = random_odds(edit rng)
    words = List.filled_by(rng.between(1, 25), _ => random_word(edit rng, odds))
    check_with_compactions(edit rng, rule, words)
  }
}

test "a breach is of its own case, even where obligations are merged" (seed: Int) {
  var rng = random.new(seed)
  for _ in 0..5 {
    rule = random_repeating_rule(edit rng)
    odds = random_odds(edit rng)
    var words = List.filled_by(rng.between(5, 20), _ => random_word(edit rng, odds))
    for _ in 0..rng.below(8) {
      words.push(random_word(edit rng, odds) + random_answers(edit rng))
    }

    check_with_compactions(edit rng, rule, words)
  }
}
