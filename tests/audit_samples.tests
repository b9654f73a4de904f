// Random checks, idle limits and calls for an audit.
import random { Rng }

import ../audits { Check }
import ../rules { Rule, Window }
import ./samples { random_gap, random_lasting_rule, random_odds, random_word }
import ./scripted { Note }

pub const key_count = 3

pub type Call = observe(Moment, Note) | advance(Moment) | close(Int) | retire(Int) | finish

// They look back no further than `limit`, if there is one.
pub fn random_checks(edit rng: Rng, limit: Duration?) -> List<Check<Char>> {
  List.filled_by(rng.between(1, 3), n => {
    trigger: Char? = if rng.chance(0.25) { none } else { ['a', 'b', 'd'][rng.below(3)] }
    var rule = random_lasting_rule(edit rng)
    if limit is some(length) { rule = cut_back_to(length, rule) }
    Check { name: "check {n}", trigger, rule }
  })
}

// Cuts short each window that looks back further than `limit`, and changes nothing else.
pub fn cut_back_to(limit: Duration, rule: Rule<Char>) -> Rule<Char> {
  match rule {
    :holds(_) => rule
    :negate(inner) => :negate(cut_back_to(limit, inner))
    :all_of(parts) => :all_of(parts.map(part => cut_back_to(limit, part)))
    :any_of(parts) => :any_of(parts.map(part => cut_back_to(limit, part)))
    :always(inner, window) => :always(cut_back_to(limit, inner), window)
    :eventually(goal, window) => :eventually(cut_back_to(limit, goal), window)
    :until(hold, goal, window) => :until(cut_back_to(limit, hold), cut_back_to(limit, goal), window)
    :once(goal, window) => :once(cut_back_to(limit, goal), cut_to(limit, window))
    :since(hold, goal, window) =>
      :since(cut_back_to(limit, hold), cut_back_to(limit, goal), cut_to(limit, window))
  }
}

fn cut_to(limit: Duration, window: Window) -> Window {
  Window { from: min(window.from, limit), to: min(window.to else limit, limit) }
}

pub fn random_calls(edit rng: Rng, count: Size) -> List<Call> {
  odds = random_odds(edit rng)
  var now = Moment.epoch()
  List.filled_by(count, _ => {
    key = if rng.chance(0.4) { 0 } else { rng.below(key_count) }
    note = Note { key, word: random_word(edit rng, odds) }
    kind = rng.below(40)
    if kind >= 4 { now += random_gap(edit rng) }
    match kind {
      0 => Call.retire(key)
      1 => Call.close(key)
      2 => Call.observe(now - 1us, note)
      3 => if rng.chance(0.3) { Call.finish } else { Call.advance(now - 1us) }
      4..=8 => Call.advance(now)
      else => Call.observe(now, note)
    }
  })
}

// These are shorter than some of the windows that look ahead, and longer than others.
pub fn random_limit(edit rng: Rng) -> Duration { [1us, 1s, 2s, 3s, 5s, 8s][rng.below(6)] }
