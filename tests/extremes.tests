// Compares verdicts with the model on deeper rules and fuller windows than agreement.tests draws.
import random { Rng }

import ../rules { Rule }
import ../verdicts { Verdict }
import ./model { Entry, History, truth_of }
import ./samples {
  random_answers, random_gap, random_lasting_rule, random_odds, random_repeating_rule,
  random_window, random_word,
}
import ./scripted { Note, monitor_for }

// The model is too slow to ask after each event. But a verdict that's early, late or wrong differs
// from it either at the last event that's given, or at the one before.
fn check_against_model(rule: Rule<Char>, entries: [Entry]) {
  var monitor = monitor_for(rule), verdict = Verdict<Note>.undecided, count: Size = 0
  while verdict is :undecided and entries.get(count) is some(entry) {
    _ = monitor.observe(entry.at, Note { key: 0, word: entry.word })
    verdict = monitor.verdict(0) else panic("the key has had an event")
    count += 1
  }

  history = history_of(entries[..count])
  expect truth_of(verdict) == history.truth(rule)
  expect count == 1 or history_of(entries[..count - 1]).truth(rule) == :unknown
  expect monitor.close(0).map(last => truth_of(last))
    == History { ..history, has_ended: true }.truth(rule)
}

fn history_of(entries: [Entry]) -> History {
  History { entries, now: entries[entries.size - 1].at }
}

// Time passes after only some of the events, so that a window holds many. Answers are rare.
fn random_entries(edit rng: Rng, count: Size, gap_odds: F64) -> List<Entry> {
  odds = random_odds(edit rng)
  var at = Moment.epoch()
  List.filled_by(count, _ => {
    if rng.chance(gap_odds) { at += random_gap(edit rng) }
    answers = if rng.chance(0.03) { random_answers(edit rng) } else { "" }
    Entry { at, word: random_word(edit rng, odds) + answers }
  })
}

test "verdicts agree with the model when bursts fill the windows and drain" (seed: Int) {
  var rng = random.new(seed)
  for rule in [random_lasting_rule(edit rng), random_repeating_rule(edit rng)] {
    check_against_model(rule, random_entries(edit rng, 250, 0.04))
  }
}

test "verdicts agree with the model for rules that are forty deep" (seed: Int) {
  var rng = random.new(seed), rule = Rule<Char>.holds('a')
  for _ in 0..40 {
    other = Rule<Char>.holds(['a', 'b', 'c'][rng.below(3)])
    window = random_window(edit rng)
    rule = match rng.below(8) {
      0 => :negate(rule)
      1 => :always(rule, window)
      2 => :eventually(rule, window)
      3 => :once(rule, window)
      4 => :until(other, rule, window)
      5 => :until(rule, other, window)
      6 => :since(other, rule, window)
      else => :since(rule, other, window)
    }
  }

  check_against_model(rule, random_entries(edit rng, 30, 0.5))
}
