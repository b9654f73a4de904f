// Checks a witness against a key's history, from the operators' meanings alone.
import ../rules { Rule, Window }
import ../verdicts { Evidence, Sighting, Verdict, Witness }
import ./model { History, Truth, is_in, truth_of }
import ./scripted { Note }

// `history` is as it stood when the verdict was reported.
pub fn expect_justified(verdict: Verdict<Note>, rule: Rule<Char>, key: Int, history: History) {
  (:satisfied(witness) | :violated(witness)) = verdict else panic("only a verdict has a witness")
  WitnessedHistory { history, witness }.expect_shows(rule, key, 0, truth_of(verdict))
  expect witness.evidence.size <= most_evidence(rule) + 1
}

// The same for a breach of the case that was opened at `position`, which it has to cite too.
pub fn expect_breach_justified(
  witness: Witness<Note>,
  rule: Rule<Char>,
  key: Int,
  position: Int,
  history: History,
) {
  witnessed = WitnessedHistory { history, witness }
  witnessed.expect_shows(rule, key, position, :no)
  expect witnessed.cites_event(position) and witness.evidence.size <= most_evidence(rule) + 2
}

data WitnessedHistory { history: History, witness: Witness<Note> }

fn WitnessedHistory.expect_shows(self, rule: Rule<Char>, key: Int, position: Int, truth: Truth) {
  expect @is_genuine(key) and @shows(rule, position, truth == :yes)

  // It's dated at the instant that settled it, however late it was reported.
  if not @history.has_ended {
    at = @witness.decided_at
    entries = @history.entries.filter(entry => entry.at <= at)
    expect History { entries, now: at + 1us }.truths(rule)[position] == truth
    earlier = entries.filter(entry => entry.at < at)
    expect earlier.size <= position
      or History { entries: earlier, now: at }.truths(rule)[position] == Truth.unknown
  }
}

fn WitnessedHistory.is_genuine(self, key: Int) -> Bool {
  times = @witness.evidence.map(item => item.at())
  times.is_sorted()
    and times.last() == @witness.decided_at
    and @witness.evidence.all(item => match item {
      :event(seen) => @happened(key, seen)
      :deadline(at, seen) => @happened(key, seen) and seen.at <= at < @history.now
      :end_of_stream(at) => @history.has_ended and at == @history.now
    })
}

fn WitnessedHistory.happened(self, key: Int, seen: Sighting<Note>) -> Bool {
  entry = @history.entries.get(seen.position) else return false
  entry.at == seen.at and seen.event == Note { key, word: entry.word }
}

// Whether the rule has this value at an entry, for a reason that the witness cites.
fn WitnessedHistory.shows(self, rule: Rule<Char>, at: Int, value: Bool) -> Bool {
  if @history.truths(rule)[at] != if value { Truth.yes } else { Truth.no } { return false }

  match rule {
    :holds(_) => @cites_event(at)
    :negate(inner) => @shows(inner, at, not value)
    :all_of(parts) if value => parts.all(part => @shows(part, at, true))
    :any_of(parts) if not value => parts.all(part => @shows(part, at, false))
    :all_of(parts) | :any_of(parts) => parts.any(part => @shows(part, at, value))
    :always(inner, window) => @shows(:eventually(:negate(inner), window), at, not value)
    :eventually(goal, window) => @shows(:until(:all_of([]), goal, window), at, value)
    :once(goal, window) => @shows(:since(:all_of([]), goal, window), at, value)
    :until(hold, goal, window) => {
      path = List.filled_by(@history.entries.size - at, i => at + i)
      @shows_search(hold, goal, window, path, value, @cites_end_of(at, window))
    }
    :since(hold, goal, window) => {
      @shows_search(hold, goal, window, List.filled_by(at + 1, i => at - i), value, true)
    }
  }
}

// An until or a since searches along a path of entries. If it's true, the goal has to be shown. If
// it's false, its start has to be, and then either a broken hold or the end of the window.
fn WitnessedHistory.shows_search(
  self,
  hold: Rule<Char>,
  goal: Rule<Char>,
  window: Window,
  path: [Int],
  value: Bool,
  is_end_shown: Bool,
) -> Bool {
  if not value and not @cites_event(path[0]) { return false }

  holds = @history.truths(hold)
  goals = @history.truths(goal)
  for at in path {
    is_inside = is_in(window, (@history.entries[at].at - @history.entries[path[0]].at).abs())
    if value {
      if is_inside and @shows(goal, at, true) { return true }
      if holds[at] != :yes { return false }
    } else {
      if is_inside and goals[at] != :no { return false }
      if @shows(hold, at, false) { return true }
    }
  }

  not value and is_end_shown
}

fn WitnessedHistory.cites_event(self, position: Int) -> Bool {
  @witness.evidence.any(item => item is :event(seen) and seen.position == position)
}

fn WitnessedHistory.cites_end_of(self, start: Int, window: Window) -> Bool {
  @witness.evidence.any(item => match item {
    :event(_) => false
    :deadline(at, seen) => seen.position == start and at - seen.at == window.to
    :end_of_stream(_) => true
  })
}

// The most that a rule needs to cite, apart from whatever settled it.
fn most_evidence(rule: Rule<Char>) -> Int {
  match rule {
    :holds(_) => 1
    :negate(inner) => most_evidence(inner)
    :all_of(parts) | :any_of(parts) => parts.sum(most_evidence)
    :always(goal, _) | :eventually(goal, _) | :once(goal, _) => max(2, most_evidence(goal))
    :until(hold, goal, _) | :since(hold, goal, _) =>
      max(2, max(2 * most_evidence(goal), 1 + most_evidence(hold)))
  }
}
