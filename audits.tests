import ./rules {
  all_of, always, any_of, at_least, between, eventually, holds, negate, once, since, until, within,
}
import ./tests/model { second }
import ./tests/scripted {
  Note, NoteAudit, audit_for, cited_positions, describe_evidence, limited_audit, play_to,
}

const ann = 1
const bo = 2
const cy = 3

// r is a request, and a is an answer.
fn reply() -> Check<Char> {
  Check { name: "reply", trigger: 'r', rule: eventually(holds('a'), within(5s)) }
}

fn answered() -> Check<Char> {
  Check { name: "answered", trigger: 'r', rule: eventually(holds('a')) }
}

// p is a payment, and s is a shipment.
fn paid() -> Check<Char> {
  Check { name: "paid", trigger: 's', rule: once(holds('p'), within(3600s)) }
}

// f is a refund.
fn twice() -> Check<Char> {
  Check { name: "twice", trigger: 'f', rule: negate(once(holds('f'), between(1us, 24h))) }
}

// Writes each breach as in "key 1, reply #0 at 5: 0r, deadline 5 from 0r", where # is a position.
fn described(breaches: [Breach<Note, Int>]) -> List<Text> {
  breaches.map(breach => {
    case = "key {breach.key}, {breach.check} #{breach.opened_by.position}"
    evidence = breach.witness.evidence.map(describe_evidence).join(", ")
    "{case} at {breach.witness.decided_at.seconds()}: {evidence}"
  })
}

fn listed(cases: List<OpenCase<Note>>?) -> Text {
  known = cases else return "not live"
  known.map(case => "{case.check} #{case.opened_by.position}").join(", ")
}

fn play(edit audit: NoteAudit, key: Int, script: Str) -> List<Text> {
  described(play_to(key, script, (at, take note) => audit.observe(at, note)))
}

// ---- Making an audit

test "a repeated name is refused, and the error gives it" {
  other = Check { ..reply(), name: "Reply" }
  expect audit_for([reply(), reply()]) fails RepeatedName { name: "reply" }
  expect audit_for([
    other,
    reply(),
    Check { name: "reply", rule: holds('x') },
    other,
  ]) fails RepeatedName { name: "reply" }
  expect "{RepeatedName { name: "reply" }}" == `more than one check is named "reply"`
}

test "there are counts only for the checks that were given, which may be none" {
  expect audit_for([reply()]).counts("reply") == Counts {}
  var audit = audit_for([])
  expect play(edit audit, ann, "0r 9r").is_empty() and audit.counts("reply") is none
}

// ---- Cases and their breaches

test "every late answer is reported, with its own request and deadline" {
  var audit = audit_for([reply()])
  expect play(edit audit, ann, "0r 1r").is_empty()
  expect play(edit audit, ann, "10r") == [
    "key 1, reply #0 at 5: 0r, deadline 5 from 0r",
    "key 1, reply #1 at 6: 1r, deadline 6 from 1r",
  ]

  expect play(edit audit, ann, "15a 20r").is_empty() and audit.advance(second(25)).is_empty()
  breaches = audit.advance(second(26))
  expect described(breaches) == ["key 1, reply #4 at 25: 20r, deadline 25 from 20r"]
  expect breaches[0].opened_by.at == second(20) and breaches[0].opened_by.event.word == "r"
  expect audit.counts("reply") == Counts { opened: 4, kept: 1, breached: 3, dropped: 0, open: 0 }
}

test "a window of zero is met by a later event at the same time, but not by an earlier one" {
  var audit = audit_for([Check { ..reply(), rule: eventually(holds('a'), within(0s)) }])
  expect play(edit audit, ann, "10r 10a").is_empty() and play(edit audit, bo, "10a 10r").is_empty()
  expect audit.advance(second(10)).is_empty()

  breaches = audit.advance(second(10) + 1us)
  expect described(breaches) == ["key 2, reply #1 at 10: 10r, deadline 10 from 10r"]
  expect breaches[0].witness.decided_at == second(10)
    and cited_positions(breaches[0].witness) == [1, 1]
  expect audit.counts("reply") == Counts { opened: 2, kept: 1, breached: 1 }
}

test "an answer that comes before its window opens doesn't count, and isn't cited" {
  var audit = audit_for([Check { ..reply(), rule: eventually(holds('a'), between(2s, 5s)) }])
  for (key, script) in [(ann, "0r"), (bo, "0r"), (ann, "1a"), (bo, "2a")] {
    expect play(edit audit, key, script).is_empty()
  }

  expect described(audit.advance(second(6))) == ["key 1, reply #0 at 5: 0r, deadline 5 from 0r"]
  expect audit.counts("reply") == Counts { opened: 2, kept: 1, breached: 1 }
}

test "a kept case's other deadline is neither reported nor cited by a later case" {
  // n is a refusal.
  rule = any_of([eventually(holds('a'), within(30s)), eventually(holds('n'), within(30s))])
  var audit = audit_for([Check { ..reply(), rule }])
  expect play(edit audit, ann, "0r 1a 2r").is_empty() and audit.advance(second(31)).is_empty()

  breaches = audit.advance(second(33))
  expect described(breaches) == ["key 1, reply #2 at 32: 2r, deadline 32 from 2r"]
  expect cited_positions(breaches[0].witness) == [2, 2]
}

test "a breach names its check, and leaves the key's past for the other checks" {
  // o is placed, p is paid, s is shipped and f is refunded.
  var audit = audit_for([
    Check { name: "paid in time", trigger: 'o', rule: eventually(holds('p'), within(60s)) },
    Check { name: "ship paid", trigger: 's', rule: since(negate(holds('f')), holds('p')) },
  ])

  expect play(edit audit, 1, "0o").is_empty()
  expect play(edit audit, 1, "70p") == ["key 1, paid in time #0 at 60: 0o, deadline 60 from 0o"]
  expect play(edit audit, 1, "80s 90f").is_empty()
  expect audit.counts("ship paid") == Counts { opened: 1, kept: 1 }
  expect play(edit audit, 1, "100s") == ["key 1, ship paid #4 at 100: 90f, 100s"]
}

test "a check that looks back keeps a key's past while it has no open case" {
  var audit = audit_for([reply(), paid()])
  expect play(edit audit, ann, "0p 3600s").is_empty()
  expect audit.counts("paid") == Counts { opened: 1, kept: 1 }
}

test "one event can breach several cases, and a check with no trigger has a case at every event" {
  // s is a start, t is a stop, f is a fault and d is an open door.
  var audit = audit_for([
    Check { name: "clean run", trigger: 's', rule: until(negate(holds('f')), holds('t')) },
    Check { name: "door shut", rule: negate(holds('d')) },
  ])

  expect play(edit audit, 1, "0s 1s").is_empty()
  expect play(edit audit, 1, "2fd") == [
    "key 1, clean run #0 at 2: 0s, 2fd",
    "key 1, clean run #1 at 2: 1s, 2fd",
    "key 1, door shut #2 at 2: 2fd",
  ]

  expect play(edit audit, 1, "3s 4t").is_empty()
  expect audit.counts("clean run") == Counts { opened: 3, kept: 1, breached: 2 }
  expect audit.counts("door shut") == Counts { opened: 5, kept: 4, breached: 1 }
}

test "a breach cites its opening event, even where the rule doesn't" {
  var audit = audit_for([
    Check { name: "calm", trigger: 'r', rule: always(negate(holds('f'))) },
    Check { name: "impossible", trigger: 'x', rule: any_of<Char>([]) },
  ])

  expect play(edit audit, 1, "0r 1x 2f")
    == ["key 1, impossible #1 at 1: 1x", "key 1, calm #0 at 2: 0r, 2f"]
}

test "a backdated event or advance is refused, and changes nothing" {
  var audit = audit_for([reply()])
  _ = play(edit audit, ann, "10r")
  expect play(edit audit, ann, "9ra") fails Backdated { at: second(9), now: second(10) }
  expect audit.advance(second(10) - 1us) fails Backdated { .. }
  expect audit.now == second(10) and audit.counts("reply") == Counts { opened: 1, open: 1 }
}

// ---- The order of breaches, keys and open cases

test "ties go by when keys started, then by position, and then by the order of the checks" {
  ack = Check { name: "ack", trigger: 'r', rule: eventually(holds('k'), within(5s)) }
  var audit = audit_for([reply(), ack])
  for (key, script) in [(bo, "0a"), (ann, "1r"), (bo, "1r 1r")] {
    expect play(edit audit, key, script).is_empty()
  }

  expect described(audit.advance(second(7))) == [
    "key 2, reply #1 at 6: 1r, deadline 6 from 1r",
    "key 2, ack #1 at 6: 1r, deadline 6 from 1r",
    "key 2, reply #2 at 6: 1r, deadline 6 from 1r",
    "key 2, ack #2 at 6: 1r, deadline 6 from 1r",
    "key 1, reply #0 at 6: 1r, deadline 6 from 1r",
    "key 1, ack #0 at 6: 1r, deadline 6 from 1r",
  ]
}

test "keys are listed in the order that they started, and open cases in the order of ties" {
  var audit = audit_for([reply(), answered()])
  for key in [7, 3, 5, 4] { _ = play(edit audit, key, "0x") }
  _ = audit.retire(7)
  _ = play(edit audit, 7, "1r 2x 3r 4r 7x")
  expect audit.live_keys() == [3, 5, 4, 7]
  expect listed(audit.open_cases(7)) == "answered #0, reply #2, answered #2, reply #3, answered #3"
  expect listed(audit.open_cases(3)) == "" and listed(audit.open_cases(9)) == "not live"
}

// ---- Closing, retiring and finishing

test "closing a key settles its open cases, and forgets it" {
  var audit = audit_for([answered()])
  expect play(edit audit, ann, "0r 1r 2r").is_empty()
  expect listed(audit.open_cases(ann)) == "answered #0, answered #1, answered #2"
  expect described(audit.close(ann) else panic("Ann is live")) == [
    "key 1, answered #0 at 2: 0r, end 2",
    "key 1, answered #1 at 2: 1r, end 2",
    "key 1, answered #2 at 2: 2r, end 2",
  ]

  expect audit.live_keys().is_empty() and audit.close(ann) is none and audit.retire(ann) is none
  expect audit.counts("answered") == Counts { opened: 3, breached: 3 }
}

test "retiring a key drops its open cases, and its next event starts it afresh" {
  var audit = audit_for([answered()])
  expect play(edit audit, ann, "0r 1r 2r").is_empty()
  expect listed(audit.retire(ann)) == "answered #0, answered #1, answered #2"
  expect audit.live_keys().is_empty() and audit.close(ann) is none and audit.retire(ann) is none
  expect audit.counts("answered") == Counts { opened: 3, dropped: 3 }

  expect play(edit audit, ann, "3r").is_empty() and listed(audit.open_cases(ann)) == "answered #0"
}

test "closing and finishing keep an unbroken always, and retiring drops it" {
  // s is a start, and f is a fault.
  var audit = audit_for([Check { name: "calm", trigger: 's', rule: always(negate(holds('f'))) }])
  for (key, script) in [(ann, "0s 1s"), (bo, "1s"), (cy, "2s")] {
    expect play(edit audit, key, script).is_empty()
  }

  expect audit.close(ann) is some([]) and listed(audit.retire(bo)) == "calm #0"
  expect audit.finish().is_empty() and audit.live_keys() == [cy]
  expect audit.counts("calm") == Counts { opened: 4, kept: 3, dropped: 1 }
}

test "a key that's closed or retired leaves no deadline behind" {
  var audit = audit_for([reply()])
  for key in [ann, bo] { _ = play(edit audit, key, "0r") }
  expect audit.close(ann) is some([_]) and audit.retire(bo) is some([_])
  expect audit.alarms.is_empty() and audit.advance(second(99)).is_empty()
}

test "finishing settles every case, and then only new keys open any" {
  var audit = audit_for([reply()])
  expect audit.finish().is_empty() and play(edit audit, ann, "10r").is_empty()
  expect play(edit audit, ann, "9r") fails Backdated { .. }
  expect audit.counts("reply")?.opened == 1
  expect described(audit.finish()) == ["key 1, reply #0 at 10: 10r, end 10"]

  expect play(edit audit, ann, "11a 12r").is_empty() and play(edit audit, bo, "13r").is_empty()
  expect described(audit.advance(second(30)))
    == ["key 2, reply #0 at 18: 13r, deadline 18 from 13r"]
  expect audit.finish().is_empty() and audit.counts("reply") == Counts { opened: 2, breached: 2 }
  expect audit.live_keys() == [ann, bo] and listed(audit.open_cases(ann)) == ""
  expect audit.close(ann) is some([]) and audit.retire(bo) is some([])
}

test "finishing a copy of an audit leaves the original's cases open" {
  var audit = audit_for([reply()])
  expect play(edit audit, ann, "0r").is_empty()

  var finished = copy audit
  expect described(finished.finish()) == ["key 1, reply #0 at 0: 0r, end 0"]
  expect play(edit audit, ann, "1a").is_empty()
  expect audit.counts("reply") == Counts { opened: 1, kept: 1 }
  expect finished.counts("reply") == Counts { opened: 1, breached: 1 }
}

// ---- Which idle limits are accepted

fn refusal(checks: [Check<Char>], limit: Duration) -> Text {
  _ = limited_audit(checks, limit) catch e { return "{e}" }
  "accepted"
}

test "a limit of zero or less is refused, and so is a repeated name beside a good limit" {
  expect limited_audit([reply()], 0s) fails UnusableLimit { limit: 0s }
  expect limited_audit([reply()], -1s) fails UnusableLimit { limit: -1s }
  expect limited_audit([reply(), reply()], 1us) fails RepeatedName { name: "reply" }
  expect "{UnusableLimit { limit: -1s }}" == "an idle limit has to be above zero, and -1s isn't"
}

test "a limit is refused if a check looks back further, and the error says what it needs" {
  expect refusal([paid()], 60s)
    == `an idle limit of 60s is too short for the check "paid", which needs 3600s`
  expect refusal([paid()], 3600s - 1us)
    == `an idle limit of 3599.999999s is too short for the check "paid", which needs 3600s`
  expect refusal([reply(), twice(), paid()], 60s)
    == `an idle limit of 60s is too short for the check "twice", which needs 86400s`

  // x is a fault, and z is a reset.
  calm = eventually(since(negate(holds('x')), holds('z'), within(61s)), within(5s))
  expect refusal([Check { name: "calm", rule: calm }], 60s)
    == `an idle limit of 60s is too short for the check "calm", which needs 61s`
}

test "the error gives the limit, the first check that it's too short for, and its longest window" {
  longest = Check { name: "longest", rule: all_of([paid().rule, twice().rule, paid().rule]) }
  endless = Check { name: "endless", rule: any_of([twice().rule, once(holds('p'))]) }
  expect limited_audit([answered(), longest, endless], 60s) fails ShortLimit {
    limit: 60s,
    check: "longest",
    needed: 24h,
  }

  expect limited_audit([answered(), endless, longest], 60s) fails ShortLimit {
    limit: 60s,
    check: "endless",
    needed: none,
  }
}

test "no limit suits a check that looks back through a window with no end" {
  rule = each(once(holds('p')), once(holds('p'), at_least(5s)))
  expect refusal([Check { ..paid(), rule }], 60s)
    == `an idle limit of 60s is too short for the check "paid", whose window needs an end`
}

test "a limit of zero and then a repeated name are refused before a limit that's too short" {
  expect limited_audit([paid(), paid()], 0s) fails UnusableLimit { limit: 0s }
  expect limited_audit([paid(), paid()], 60s) fails RepeatedName { name: "paid" }
}

test "with a limit that's exactly as long as a window, a check sees all of that window" {
  var audit = limited_audit([paid()], 3600s)
  for (key, script) in [(ann, "0p"), (bo, "0p"), (ann, "3600s")] {
    expect play(edit audit, key, script).is_empty()
  }

  expect play(edit audit, bo, "3601s") == ["key 2, paid #0 at 3601: 3601s"]
  expect audit.counts("paid") == Counts { opened: 2, kept: 1, breached: 1 }

  audit = limited_audit([reply(), twice(), paid()], 24h)
  expect play(edit audit, ann, "0f 100f") == ["key 1, twice #1 at 100: 0f, 100f"]
}

test "the shortest limit of all suits a window of zero, and is exact to the microsecond" {
  var audit = limited_audit([Check { ..paid(), rule: once(holds('p'), within(0s)) }], 1us)
  expect play(edit audit, ann, "0p 0s").is_empty()
  expect audit.counts("paid") == Counts { opened: 1, kept: 1 }

  shipped = second(0) + 1us
  breaches = audit.observe(shipped, Note { key: ann, word: "s" })
  expect described(breaches) == ["key 1, paid #2 at 0: 0s"]
  expect breaches[0].witness.decided_at == shipped and cited_positions(breaches[0].witness) == [2]
  expect audit.advance(shipped + 1us).is_empty() and audit.live_keys() == [ann]
  expect audit.advance(shipped + 2us).is_empty() and audit.live_keys().is_empty()
}

test "nested windows don't add up to a longer limit" {
  // k is a packing.
  rule = once(all_of([holds('k'), once(holds('p'), within(40s))]), within(40s))
  var audit = limited_audit([Check { name: "packed", trigger: 's', rule }], 40s)
  expect play(edit audit, ann, "0p 40k 80s").is_empty()
  expect audit.counts("packed") == Counts { opened: 1, kept: 1 }
}

// ---- Clearing idle keys

test "with no limit, no key is cleared" {
  var audit = audit_for([reply()])
  expect play(edit audit, ann, "0a").is_empty()
  expect audit.advance(second(0) + 365 * 24h).is_empty() and audit.live_keys() == [ann]
}

test "a key is cleared once the clock is more than the limit past its latest event" {
  var audit = limited_audit([reply()], 60s)
  expect play(edit audit, ann, "0r 1a").is_empty()
  expect audit.advance(second(61)).is_empty() and audit.live_keys() == [ann]
  expect audit.advance(second(61) + 1us).is_empty() and audit.live_keys().is_empty()
  expect audit.open_cases(ann) is none and audit.close(ann) is none and audit.retire(ann) is none
  expect audit.counts("reply") == Counts { opened: 1, kept: 1 }
}

test "an event that meets no trigger keeps its key live, and clears idle ones" {
  var audit = limited_audit([reply()], 60s)
  for (key, script) in [(ann, "0a"), (bo, "10a"), (ann, "50a"), (cy, "71a")] {
    expect play(edit audit, key, script).is_empty()
  }

  expect audit.live_keys() == [ann, cy]
}

test "neither a breach nor a refused event keeps a key live" {
  var audit = limited_audit([reply()], 60s)
  expect play(edit audit, ann, "0r").is_empty()
  expect described(audit.advance(second(50))) == ["key 1, reply #0 at 5: 0r, deadline 5 from 0r"]
  expect play(edit audit, ann, "40a") fails Backdated { .. }
  expect audit.advance(second(61)).is_empty() and audit.live_keys().is_empty()
  expect audit.counts("reply") == Counts { opened: 1, breached: 1 }
}

// Ann's latest event is at 1 and Bo's is at 50. Then they both request at `at`, and get no answer.
fn breaches_after_pause(at: Int) -> List<Text> {
  var audit = limited_audit([reply()], 60s)
  for (key, script) in [(ann, "0r 1a"), (bo, "50a")] {
    expect play(edit audit, key, script).is_empty()
  }

  for key in [ann, bo] { expect play(edit audit, key, "{at}r").is_empty() }
  described(audit.advance(second(106)))
}

test "an idle key's own event finds it cleared, and starts it at position 0 and last in order" {
  expect breaches_after_pause(100) == [
    "key 2, reply #1 at 105: 100r, deadline 105 from 100r",
    "key 1, reply #0 at 105: 100r, deadline 105 from 100r",
  ]

  expect breaches_after_pause(61) == [
    "key 1, reply #2 at 66: 61r, deadline 66 from 61r",
    "key 2, reply #1 at 66: 61r, deadline 66 from 61r",
  ]
}

test "an event that a finished key ignores keeps it live, and once cleared it opens cases again" {
  var audit = limited_audit([reply()], 60s)
  expect play(edit audit, ann, "0a").is_empty() and audit.finish().is_empty()
  expect play(edit audit, ann, "30r").is_empty() and audit.counts("reply") == Counts {}
  expect audit.advance(second(90)).is_empty() and audit.live_keys() == [ann]
  expect play(edit audit, ann, "91r").is_empty() and listed(audit.open_cases(ann)) == "reply #0"
}

test "a key that's closed or retired leaves no expiry to clear it after it starts again" {
  var audit = limited_audit([reply()], 60s)
  for key in [ann, bo] { _ = play(edit audit, key, "0a") }
  expect audit.close(ann) is some([]) and audit.retire(bo) is some([])
  for key in [ann, bo] { _ = play(edit audit, key, "30a") }
  expect audit.advance(second(90)).is_empty() and audit.live_keys() == [ann, bo]
}

test "idleness is exact where the limit reaches the last moment, or past it" {
  last = Moment.epoch() + Duration.from_seconds(Int.max_value())
  var audit = limited_audit([reply()], last - second(0))
  expect audit.observe(second(0) - 1us, Note { key: ann, word: "a" }).is_empty()
  expect play(edit audit, bo, "0a").is_empty() and play(edit audit, cy, "1a").is_empty()
  expect audit.advance(last).is_empty() and audit.live_keys() == [bo, cy]
}

// ---- Idle keys that have an open case

test "an idle key stays until its deadline, and is cleared by the call that reports its breach" {
  var audit = limited_audit([reply()], 2s)
  expect play(edit audit, ann, "0r").is_empty()
  if each(true, false) {
    expect audit.advance(second(5)).is_empty() and listed(audit.open_cases(ann)) == "reply #0"
  }

  expect described(audit.advance(second(6))) == ["key 1, reply #0 at 5: 0r, deadline 5 from 0r"]
  expect audit.live_keys().is_empty()
  expect audit.counts("reply") == Counts { opened: 1, breached: 1 }
}

test "an idle key with an open case can still be answered, and doesn't hold up other keys" {
  var audit = limited_audit([reply(), answered()], 60s)
  _ = play(edit audit, ann, "0r") + play(edit audit, bo, "10a")
  expect audit.advance(second(1000)).is_empty() and audit.live_keys() == [ann]
  expect play(edit audit, ann, "1000ar 1000r").is_empty()
  expect listed(audit.open_cases(ann)) == "reply #1, answered #1"
  expect audit.counts("answered") == Counts { opened: 3, kept: 2, open: 1 }
}

test "finishing leaves an idle key live, and the next call clears it" {
  var audit = limited_audit([answered()], 60s)
  expect play(edit audit, ann, "0r").is_empty() and audit.advance(second(99)).is_empty()
  expect described(audit.finish()) == ["key 1, answered #0 at 99: 0r, end 99"]
  expect audit.live_keys() == [ann]
  expect audit.advance(second(99)).is_empty() and audit.live_keys().is_empty()
}

test "one check's open case doesn't keep an idle key's past, position or order for another check" {
  // p is paid, f is refunded and s is shipped. With Ann's past, her breach would cite the refund.
  rule =
    any_of([since(negate(holds('f')), holds('p'), within(60s)), eventually(holds('p'), within(5s))])
  check = Check { name: "paid", trigger: 's', rule }
  var audit = limited_audit(if each(true, false) { [check, answered()] } else { [check] }, 60s)
  for (key, script) in [(ann, "0fr"), (bo, "50x"), (ann, "100s"), (bo, "100s")] {
    expect play(edit audit, key, script).is_empty()
  }

  expect described(audit.advance(second(106))) == [
    "key 2, paid #1 at 105: 100s, deadline 105 from 100s",
    "key 1, paid #0 at 105: 100s, deadline 105 from 100s",
  ]
}

test "a case that's open when its key starts afresh keeps its deadline, and stays ahead in ties" {
  var audit = limited_audit([reply(), answered()], 2s)
  expect play(edit audit, ann, "0x 0r 3r").is_empty()
  expect listed(audit.open_cases(ann)) == "reply #1, answered #1, reply #0, answered #0"
  expect described(audit.advance(second(6))) == ["key 1, reply #1 at 5: 0r, deadline 5 from 0r"]
  expect described(audit.finish()) == [
    "key 1, answered #1 at 6: 0r, end 6",
    "key 1, reply #0 at 6: 3r, end 6",
    "key 1, answered #0 at 6: 3r, end 6",
  ]
}

test "a breach cites two deadlines that tie, though a fresh start gave their events one position" {
  // t is a retry.
  retried = always(holds('t').implies(eventually(holds('a'), within(20s))))
  rule = any_of([eventually(holds('a'), within(90s)), retried])
  var audit = limited_audit([Check { name: "retry", trigger: 'r', rule }], 60s)
  expect play(edit audit, ann, "0r 70t").is_empty()
  breaches = audit.advance(second(100))
  expect described(breaches)
    == ["key 1, retry #0 at 90: 0r, 70t, deadline 90 from 0r, deadline 90 from 70t"]
  expect breaches[0].witness.evidence.all(
    item => item is :event(seen) | :deadline(_, seen) and seen.position == 0
  )
}
