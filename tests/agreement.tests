// Runs a monitor with several keys through random calls, and checks every key after each call.
import random { Rng }

import ../monitors { Backdated, Report }
import ../rules { Rule }
import ../verdicts { Verdict }
import ./justification { expect_justified }
import ./model { Entry, History, truth_of }
import ./samples { random_gap, random_lasting_rule, random_odds, random_word }
import ./scripted { Note, NoteMonitor, monitor_for }

const key_count = 3

// What's known of a live key: its events, the verdict that was last seen, and whether `finish` has
// ended its history.
data Known {
  entries: List<Entry> = [],
  verdict: Verdict<Note> = :undecided,
  has_ended: Bool = false,
}

type Trial { rule: Rule<Char>, monitor: NoteMonitor, now: Moment, keys: Map<Int, Known> }

test "verdicts agree with the model, stay fixed, are justified and ignore other keys" (seed: Int) {
  var rng = random.new(seed)
  for _ in 0..10 {
    rule = random_lasting_rule(edit rng)
    odds = random_odds(edit rng)
    var trial = Trial { rule, monitor: monitor_for(rule), now: Moment.epoch(), keys: Map() }
    _ = trial.monitor.advance(trial.now)
    for _ in 0..rng.below(70) { trial.step(edit rng, odds) }
    trial.finish()
  }
}

fn Trial.step(edit self, edit rng: Rng, odds: [F64]) {
  key = if rng.chance(0.5) { 0 } else { rng.below(key_count) }
  note = Note { key, word: random_word(edit rng, odds) }
  var reports = List<Report<Note, Int>>()
  match rng.below(40) {
    0 => expect @monitor.retire(key) == @keys.swap_remove(key)?.verdict
    1 => @check_closed(key, @monitor.close(key))
    2 => expect @monitor.observe(@now - 1us, note) fails Backdated { .. }
    3 => if rng.chance(0.3) { @finish() }
    4..=8 => {
      @now += random_gap(edit rng)
      reports = @monitor.advance(@now)
    }
    else => {
      @now += random_gap(edit rng)
      reports = @monitor.observe(@now, note)
      edit known = @keys.get_or_insert(key, Known {})
      if not known.has_ended { known.entries.push(Entry { at: @now, word: note.word }) }
    }
  }

  @check_reports(reports)
}

fn Trial.check_reports(edit self, reports: [Report<Note, Int>]) {
  expect reports.map(report => decided_at(report.verdict)).is_sorted()
  for report in reports {
    expect @keys[report.key].verdict is :undecided
    @check_witness(report.key, report.verdict, @history(report.key))
    @keys[report.key].verdict = report.verdict
  }

  expect @monitor.live_keys().sorted() == @keys.keys().sorted()
  for key, known in @keys {
    expect @monitor.verdict(key) == known.verdict
    expect truth_of(known.verdict) == @history(key).truth(@rule)
  }
}

fn Trial.check_closed(edit self, key: Int, closed: Verdict<Note>?) {
  expect (closed is not none) == @keys.has(key)
  verdict = closed else return
  history = History { ..@history(key), has_ended: true }
  expect truth_of(verdict) == history.truth(@rule)
  if @keys[key].verdict is :undecided {
    @check_witness(key, verdict, history)
  } else {
    expect verdict == @keys[key].verdict
  }

  _ = @keys.swap_remove(key)
}

fn Trial.finish(edit self) {
  for _, edit known in @keys {
    if known.verdict is :undecided { known.has_ended = true }
  }

  @check_reports(@monitor.finish())
  expect @keys.all((_, known) => known.verdict is not :undecided)
}

fn Trial.check_witness(self, key: Int, verdict: Verdict<Note>, history: History) {
  expect_justified(verdict, @rule, key, history)
  expect verdict == @verdict_alone(key, history.has_ended)
}

// What a new monitor answers when it's given only this key's events, and then the clock.
fn Trial.verdict_alone(self, key: Int, has_ended: Bool) -> Verdict<Note>? {
  var alone = monitor_for(@rule)
  for entry in @keys[key].entries { _ = alone.observe(entry.at, Note { key, word: entry.word }) }
  _ = alone.advance(@now)
  if has_ended { alone.close(key) } else { alone.verdict(key) }
}

fn Trial.history(self, key: Int) -> History {
  History { entries: @keys[key].entries, now: @now, has_ended: @keys[key].has_ended }
}

fn decided_at(verdict: Verdict<Note>) -> Moment {
  (:satisfied(witness) | :violated(witness)) = verdict else panic("a report has a verdict")
  witness.decided_at
}
