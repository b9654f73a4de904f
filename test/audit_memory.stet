// Fails if a check that doesn't look back takes memory for a key with which it has no open case.
import ../audits { Audit, Check, Counts }
import ../rules { any_of, eventually, holds, within }
import ./support/measure { Failed, peak_memory }
import ./support/requests {
  Event, EventAudit, Kind, expect_counts, expect_live, is_kind, key_of, reply, second,
}

const month = 30 * 24h

// A peak never falls, so the lowest limit comes first.
fn main() {
  run_far_deadlines()
  expect_peak_under(10, "kept cases whose deadlines are far off")
  run_large_events(is_answered: true)
  expect_peak_under(20, "large events that are answered")
  run_large_events(is_answered: false)
  expect_peak_under(20, "large events that aren't answered")
  run_many_checks()
  expect_peak_under(200, "50 checks that no key triggers")
}

// Each answer keeps its case, and leaves the wait for a refusal with nothing to decide.
fn run_far_deadlines() {
  request_count = 500_000
  rule = any_of([Kind.answer, Kind.refusal].map(kind => eventually(holds(kind), within(month))))
  var audit = Audit.new([Check { name: "either", trigger: Kind.request, rule }], is_kind, key_of)
  for n in 0..request_count {
    for kind in [Kind.request, Kind.answer] { _ = audit.observe(second(n), Event { kind }) }
  }

  expect_counts(audit, "either", Counts { opened: request_count, kept: request_count })

  asked = second(request_count)
  _ = audit.observe(asked, Event { kind: :request })
  dates = audit.advance(asked + 2 * month).map(breach => breach.witness.decided_at)
  if dates != [asked + month] {
    fail Failed { why: "the last request was breached at {dates}" }
  }
}

// 10,000 clients come in turn, an hour apart, and each makes four requests.
fn run_large_events(is_answered: Bool) {
  var audit = Audit.new([reply()], is_kind, key_of), now = second(0)
  for key in 0..10_000 {
    for _ in 0..4 {
      _ = audit.observe(now, large_event(key, :request))
      now += 1s
      if is_answered { _ = audit.observe(now, large_event(key, :answer)) }
    }

    now += 1h
    _ = audit.advance(now)
  }

  kept = if is_answered { 40_000 } else { 0 }
  expect_counts(audit, "reply", Counts { opened: 40_000, kept, breached: 40_000 - kept })
  expect_live(audit, 10_000)
  _ = audit.observe(now, large_event(0, :request))
  expect_open_positions(audit, [if is_answered { 8 } else { 4 }])
}

fn large_event(key: Int, kind: Kind) -> Event {
  Event { key, kind, body: List.filled(10_000, u8(1)) }
}

fn run_many_checks() {
  var audit = Audit.new(List.filled_by(50, n => reply("reply {n}")), is_kind, key_of)
  for key in 0..100_000 { _ = audit.observe(second(0), Event { key, kind: :answer }) }
  expect_live(audit, 100_000)
  _ = audit.observe(second(0), Event { kind: :request })
  expect_open_positions(audit, List.filled(50, 1))
}

// These are the first key's.
fn expect_open_positions(audit: EventAudit, expected: [Int]) {
  cases = audit.open_cases(0) else fail Failed { why: "the first key isn't live" }
  positions = cases.map(case => case.opened_by.position)
  if positions != expected {
    fail Failed { why: "cases are open at {positions}, and not {expected}" }
  }
}

fn expect_peak_under(megabytes: Int, name: Str) {
  bytes = peak_memory()
  Console.print("{name}: peak {bytes / 1_000_000} MB")
  if bytes >= megabytes * 1_000_000 { fail Failed { why: "that should be under {megabytes} MB" } }
}
