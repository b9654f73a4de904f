// Monitors and audits for tests, whose events are words with a key, and conditions are letters.
import ../audits { Audit, Check }
import ../monitors { Backdated, Monitor, Report }
import ../rules { Rule }
import ../verdicts { Evidence, Verdict, Witness }
import ./model { entries_of }

pub data Note { key: Int, word: Text }

pub type NoteMonitor = Monitor<Note, Char, Int>
pub type NoteAudit = Audit<Note, Char, Int>

pub fn has_letter(note: Note, letter: Char) -> Bool { note.word.chars.has(letter) }
fn key_of(note: Note) -> Int { note.key }

pub fn monitor_for(rule: Rule<Char>) -> NoteMonitor { Monitor.new(rule, has_letter, key_of) }
pub fn audit_for(checks: [Check<Char>]) -> NoteAudit { Audit.new(checks, has_letter, key_of) }

pub fn limited_audit(checks: [Check<Char>], limit: Duration) -> NoteAudit {
  Audit.with_idle_limit(checks, has_letter, key_of, limit)
}

// Gives `observe` a key's events from a script such as "0a 3 5ab", and gathers what it returns.
pub fn play_to<News: Owned>(
  key: Int,
  script: Str,
  observe: fn(Moment, take Note) -> List<News> fails Backdated,
) -> List<News> {
  entries_of(script).flat_map(entry => observe(entry.at, Note { key, word: entry.word }))
}

pub fn play(edit monitor: NoteMonitor, key: Int, script: Str) -> List<Report<Note, Int>> {
  play_to(key, script, (at, take note) => monitor.observe(at, note))
}

// Writes a verdict as in "violated at 5: 0a, deadline 5 from 0a".
pub fn describe(verdict: Verdict<Note>?) -> Text {
  (name, witness) = match verdict else return "not live" {
    :undecided => return "undecided"
    :satisfied(found) => ("satisfied", found)
    :violated(found) => ("violated", found)
  }

  "{name} at {witness.decided_at.seconds()}: {witness.evidence.map(describe_evidence).join(", ")}"
}

pub fn describe_evidence(item: Evidence<Note>) -> Text {
  match item {
    :event(seen) => "{seen.at.seconds()}{seen.event.word}"
    :deadline(at, seen) => "deadline {at.seconds()} from {seen.at.seconds()}{seen.event.word}"
    :end_of_stream(at) => "end {at.seconds()}"
  }
}

// The position of each event that's cited, and of the event that set each deadline.
pub fn cited_positions(witness: Witness<Note>) -> List<Int> {
  witness.evidence.filter_map(item => match item {
    :event(seen) | :deadline(_, seen) => some(seen.position)
    :end_of_stream(_) => none
  })
}
