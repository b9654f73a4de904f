// Random rules and streams, small enough that windows, ties and conditions keep overlapping.
import random { Rng }

import ../rules { Rule, Window, all_of, always, eventually, holds, negate }

pub fn meets(word: Text, letter: Char) -> Bool { word.chars.has(letter) }

pub fn random_window(edit rng: Rng) -> Window {
  from = if rng.chance(0.6) { 0s } else { rng.between(1, 4) * 1s }
  Window { from, to: if rng.chance(0.35) { none } else { from + rng.below(7) * 1s } }
}

fn random_condition(edit rng: Rng) -> Rule<Char> { :holds(['a', 'b', 'c'][rng.below(3)]) }

// Only `random_answers` gives the letters that this waits for, so until then it repeats itself.
pub fn random_obligation(edit rng: Rng) -> Rule<Char> {
  condition = random_condition(edit rng)
  answer = holds(['x', 'y', 'z'][rng.below(3)])
  waiting = if rng.chance(0.5) { eventually(answer) } else { always(negate(answer)) }
  if rng.chance(0.5) { condition.implies(waiting) } else { all_of([condition, waiting]) }
}

pub fn random_rule(edit rng: Rng, depth: Int, leaf: fn(edit Rng) -> Rule<Char>) -> Rule<Char> {
  if depth == 0 or rng.chance(0.1) { return leaf(edit rng) }

  first = random_rule(edit rng, depth - 1, leaf)
  second = random_rule(edit rng, depth - 1, leaf)
  window = random_window(edit rng)
  match rng.below(10) {
    0 => :negate(first)
    1 => :all_of([first, second, leaf(edit rng)][..random_count(edit rng)].list())
    2 => :any_of([first, second, leaf(edit rng)][..random_count(edit rng)].list())
    3 => :always(first, window)
    4 => :eventually(first, window)
    5 => :until(first, second, window)
    6 => :negate(:until(first, second, window))
    7 => :once(first, window)
    8 => :since(first, second, window)
    else => :negate(:since(first, second, window))
  }
}

fn random_count(edit rng: Rng) -> Int {
  if rng.chance(0.7) { 2 } else { rng.below(4) }
}

pub fn random_lasting_rule(edit rng: Rng) -> Rule<Char> {
  inner = random_rule(edit rng, rng.between(1, 4), random_condition)
  made_to_last(edit rng, inner)
}

// Returns a rule whose obligations are likely to be merged.
pub fn random_repeating_rule(edit rng: Rng) -> Rule<Char> {
  inner = random_rule(edit rng, rng.between(1, 2), random_obligation)
  made_to_last(edit rng, inner)
}

// Most random rules are decided at once, or never look past the first event. An operator around
// one keeps asking it.
fn made_to_last(edit rng: Rng, take inner: Rule<Char>) -> Rule<Char> {
  match rng.below(5) {
    0 => inner
    1 => :always(inner, Window {})
    2 => :eventually(inner, Window {})
    3 => :always(Rule<Char>.holds('d').implies(inner), Window {})
    else => :eventually(:all_of([inner, :holds('d')]), Window {})
  }
}

// How likely each of the letters a to d is. The extremes keep obligations open for a long time.
pub fn random_odds(edit rng: Rng) -> List<F64> {
  List.filled_by(3, _ => [0.03, 0.3, 0.7, 0.97][rng.below(4)]) + [0.15]
}

pub fn random_word(edit rng: Rng, odds: [F64]) -> Text {
  var word = ""
  for i, letter in ['a', 'b', 'c', 'd'] {
    if rng.chance(odds[i]) { word.push_char(letter) }
  }

  word
}

pub fn random_answers(edit rng: Rng) -> Text {
  var word = ""
  for letter in ['x', 'y', 'z'] {
    if rng.chance(0.2) { word.push_char(letter) }
  }

  word
}

// Returns 5 to `most_unanswered` words with no answers, so that obligations repeat, and then a few
// that may have some.
pub fn random_repeating_words(edit rng: Rng, most_unanswered: Size) -> List<Text> {
  odds = random_odds(edit rng)
  var words = List.filled_by(rng.between(5, most_unanswered), _ => random_word(edit rng, odds))
  for _ in 0..rng.below(8) {
    words.push(random_word(edit rng, odds) + random_answers(edit rng))
  }

  words
}

// A gap of a microsecond lands just past a deadline, or just short of one.
pub fn random_gap(edit rng: Rng) -> Duration {
  [0s, 0s, 0s, 1s, 1s, 1s, 1s, 2s, 1us, 1s - 1us, 5s][rng.below(11)]
}
