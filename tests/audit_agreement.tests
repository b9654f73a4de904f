// Runs audits with several keys and checks through random calls. It compares them with the slow
// model, and with other audits that ought to give the same answers.
import random

import ../audits { Breach, Check, ShortLimit }
import ./audit_model { Trial }
import ./audit_samples { Call, cut_back_to, random_calls, random_checks, random_limit }
import ./scripted { Note, NoteAudit, audit_for, limited_audit }

fn started_audit(checks: [Check<Char>], limit: Duration?) -> NoteAudit {
  var audit = if limit is some(length) { limited_audit(checks, length) } else { audit_for(checks) }
  _ = audit.advance(Moment.epoch())
  audit
}

fn breaches_from(edit audit: NoteAudit, call: Call) -> List<Breach<Note, Int>> {
  match call {
    :observe(at, note) => audit.observe(at, note) catch _ { [] }
    :advance(to) => audit.advance(to) catch _ { [] }
    :close(key) => audit.close(key) else []
    :retire(key) => {
      _ = audit.retire(key)
      []
    }
    :finish => audit.finish()
  }
}

// The shortest limit that's accepted is the likeliest to do harm.
fn audit_with_shortest_limit(checks: [Check<Char>]) -> NoteAudit? {
  for seconds in 0..=10 {
    return limited_audit(checks, max(1us, seconds * 1s)) catch _ { continue }
  }

  none
}

// This leaves out positions and the order of keys, since a fresh start changes those.
fn dated_cases(breaches: [Breach<Note, Int>]) -> List<(Int, Text, Moment, Text, Moment)> {
  cases = breaches.map(breach => {
    opened_by = breach.opened_by
    (breach.key, breach.check, opened_by.at, opened_by.event.word, breach.witness.decided_at)
  })

  cases.sorted()
}

test "breaches, open cases and counts agree with the model after every call" (seed: Int) {
  var rng = random.new(seed)
  has_limit = each(false, true)
  for _ in 0..3 {
    limit: Duration? = if has_limit { random_limit(edit rng) } else { none }
    checks = random_checks(edit rng, limit)
    var trial = Trial.new(checks, limit, started_audit(checks, limit))
    for call in random_calls(edit rng, rng.between(0, 60)) + [Call.finish] {
      trial.make(call)
      trial.check_state()
    }
  }
}

test "a check's breaches and counts are the same as if it were alone" (seed: Int) {
  var rng = random.new(seed)
  limit = each(none, some(random_limit(edit rng)))
  checks = random_checks(edit rng, limit)
  var audit = started_audit(checks, limit)
  var alone = checks.map(check => started_audit([check], limit))
  for call in random_calls(edit rng, 200) + [Call.finish] {
    breaches = breaches_from(edit audit, call)
    for i, check in checks {
      expect breaches.filter(breach => breach.check == check.name)
        == breaches_from(edit alone[i], call)
      expect audit.counts(check.name) == alone[i].counts(check.name)
    }
  }
}

test "a key's breaches are the same as if the other keys' events were silence" (seed: Int) {
  var rng = random.new(seed)
  limit = each(none, some(random_limit(edit rng)))
  checks = random_checks(edit rng, limit)
  var audit = started_audit(checks, limit), alone = started_audit(checks, limit)
  for call in random_calls(edit rng, 200) + [Call.finish] {
    own_call = if call is :observe(at, note) and note.key != 0 { Call.advance(at) } else { call }
    expect breaches_from(edit audit, call).filter(breach => breach.key == 0)
      == breaches_from(edit alone, own_call)
  }
}

test "a limit is refused for the first check that looks back further, if any does" (seed: Int) {
  var rng = random.new(seed)
  for _ in 0..20 {
    checks = random_checks(edit rng, none)
    limit = random_limit(edit rng)
    var refused: Text? = none
    _ = limited_audit(checks, limit) catch ShortLimit(e) { refused = e.check }
    expect refused
      == checks.first_where(check => cut_back_to(limit, check.rule) != check.rule)?.name
  }
}

test "a limit that's accepted changes no case's outcome or date, until the finish" (seed: Int) {
  var rng = random.new(seed)
  for _ in 0..10 {
    checks = random_checks(edit rng, if rng.chance(0.5) { random_limit(edit rng) } else { none })
    var limited = audit_with_shortest_limit(checks) else continue
    var unlimited = audit_for(checks)
    for call in random_calls(edit rng, 200).filter(call => call is not :finish) + [Call.finish] {
      expect dated_cases(breaches_from(edit limited, call))
        == dated_cases(breaches_from(edit unlimited, call))
      for check in checks {
        expect limited.counts(check.name) == unlimited.counts(check.name)
      }
    }
  }
}
