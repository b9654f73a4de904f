// Runs long streams through a built audit. Fails if its memory grows with settled cases or cleared
// keys, or if an event's cost grows with the open cases or the live keys.
import ../audits { Audit, Check, Counts }
import ../rules { Rule, all_of, always, any_of, between, eventually, holds, negate, until, within }
import ./support/measure { Failed, cpu_micros, peak_memory }
import ./support/requests {
  Event, Kind, expect_counts, expect_live, is_kind, key_of, reply, second,
}

const long_stream = 1_000_000
const client_count = 500_000

// Keeping even 8 bytes for each case of a long stream would go over this.
const flat_limit = 6_000_000

fn answer() -> Rule<Kind> { holds(Kind.answer) }
fn missing() -> Rule<Kind> { holds(Kind.missing) }

fn answered() -> Check<Kind> {
  Check { name: "answered", trigger: :request, rule: eventually(answer()) }
}

fn main() {
  baseline = peak_memory()
  run_late_requests()
  run_behind_old_case(eventually(missing()))
  run_behind_old_case(always(holds(Kind.request).implies(eventually(missing()))))
  run_bursts()
  run_passing_keys()
  run_silent_clients(reply(), 60s, :answer, 61)
  used = peak_memory() - baseline
  Console.print("with few cases open at a time: peak {used / 1000} KB")
  if used > flat_limit { fail Failed { why: "memory grew with the settled cases" } }

  run_silent_clients(reply(), 100_000s, :answer, 100_001)
  run_silent_clients(answered(), 60s, :missing, client_count)
  run_one_answer_to_all()
  compare_costs("a deadline", window => eventually(missing(), within(window)))
  compare_costs("a late window", window => {
    until(negate(missing()), missing(), between(window / 2, window))
  })

  compare_costs("a deadline inside a window", window => {
    eventually(eventually(missing(), within(3s)), within(window))
  })

  compare_costs("cases that settle beside old ones", window => {
    all_of([always(negate(missing()), within(window)), eventually(answer(), within(0s))])
  })
}

fn run_late_requests() {
  var audit = Audit.new([reply()], is_kind, key_of)
  for n in 0..long_stream { _ = audit.observe(second(n), Event { kind: :request }) }
  expect_counts(audit, "reply", Counts { opened: long_stream, breached: long_stream - 6, open: 6 })
}

// The first event's case waits on `lasting` for good, and each later one is kept within a second.
fn run_behind_old_case(lasting: Rule<Kind>) {
  soon = all_of([negate(holds(Kind.first)), eventually(answer(), within(1s))])
  var audit = Audit.new([Check { name: "old", rule: any_of([lasting, soon]) }], is_kind, key_of)
  _ = audit.observe(second(0), Event { kind: :first })
  for n in 1..=long_stream {
    _ = audit.observe(second(n), Event { kind: if n % 2 == 0 { :answer } else { :request } })
  }

  expect_counts(audit, "old", Counts { opened: long_stream + 1, kept: long_stream, open: 1 })
}

// Each key in turn has a burst of requests and one answer, and then stays live.
fn run_bursts() {
  var audit = Audit.new([reply(), answered()], is_kind, key_of)
  for key in 0..300 {
    for _ in 0..1000 {
      _ = audit.observe(second(key), Event { key, kind: :request })
    }

    _ = audit.observe(second(key), Event { key, kind: :answer })
  }

  expect_counts(audit, "answered", Counts { opened: 300_000, kept: 300_000 })
}

fn run_passing_keys() {
  var audit = Audit.new([reply()], is_kind, key_of)
  for key in 0..300_000 {
    _ = audit.observe(second(0), Event { key, kind: :request })
    if key % 2 == 0 { _ = audit.close(key) } else { _ = audit.retire(key) }
  }

  expect_counts(audit, "reply", Counts { opened: 300_000, breached: 150_000, dropped: 150_000 })
}

// A client comes each second, requests, has one more event, and is never heard from again. Unless
// that was an answer, its case stays open, so the idle keys pile up.
fn run_silent_clients(check: Check<Kind>, limit: Duration, last: Kind, expected_live: Int) {
  started = cpu_micros()
  var audit = Audit.with_idle_limit([check], is_kind, key_of, limit), reported = 0
  for key in 0..client_count {
    for kind in [Kind.request, last] {
      reported += audit.observe(second(key), Event { key, kind }).size
    }
  }

  kept = if last == :answer { client_count } else { 0 }
  expect_counts(audit, check.name, Counts { opened: client_count, kept, open: client_count - kept })
  if reported != 0 { fail Failed { why: "{reported} breaches were reported" } }

  expect_live(audit, expected_live)
  expect_only_seconds("500,000 clients, of whom {expected_live} stay live", started)
}

fn run_one_answer_to_all() {
  started = cpu_micros()
  var audit = Audit.new([reply(), answered()], is_kind, key_of), reported = 0
  for n in 0..=200_000 {
    reported += audit.observe(second(n), Event {
      kind: if n < 200_000 { :request } else { :answer },
    }).size
  }

  expect_counts(audit, "reply", Counts { opened: 200_000, kept: 5, breached: 199_995 })
  expect_counts(audit, "answered", Counts { opened: 200_000, kept: 200_000 })
  if reported != 199_995 { fail Failed { why: "{reported} breaches were reported" } }

  expect_only_seconds("200,000 requests and one answer", started)
}

fn expect_only_seconds(name: Str, started: Int) {
  taken = Duration.from_ms((cpu_micros() - started) / 1000)
  Console.print("{name}: {taken}")
  if taken > 10s { fail Failed { why: "that should take seconds at most" } }
}

fn compare_costs(name: Str, rule_for: fn(Duration) -> Rule<Kind>) {
  few = cost_of(rule_for(20s))
  many = cost_of(rule_for(50_000s))
  Console.print("{name}: {few} ns an event with few cases open, and {many} ns with many")

  // They should be level. The margin is for caches, and for a busy machine.
  if many > 8 * few {
    fail Failed { why: "an event's cost grew with the open cases" }
  }
}

// Returns the nanoseconds of CPU time that an event takes, with one each second. Every other event
// is an answer, and each opens a case.
fn cost_of(rule: Rule<Kind>) -> Int {
  event_count = 200_000
  started = cpu_micros()
  var audit = Audit.new([Check { name: "timed", rule }], is_kind, key_of)
  for n in 0..event_count {
    _ = audit.observe(second(n), Event { kind: Kind.all[n % 2] })
  }

  _ = audit.finish()
  (cpu_micros() - started) * 1000 / event_count
}
