// Runs long streams through a built audit. Fails if its memory grows with settled cases, or if an
// event's cost grows with the open ones.
import unix { Process }

import ../audits { Audit, Check, Counts }
import ../rules { Rule, all_of, always, any_of, between, eventually, holds, negate, until, within }

const long_stream = 1_000_000

// Keeping even 8 bytes for each case of a long stream would go over this.
const flat_limit = 6_000_000

type Kind = request | answer | first | missing

data Event { key: Int = 0, kind: Kind }

type EventAudit = Audit<Event, Kind, Int>

data Failed { why: Text }

fn is_kind(event: Event, kind: Kind) -> Bool { event.kind == kind }
fn key_of(event: Event) -> Int { event.key }
fn second(n: Int) -> Moment { Moment.epoch() + n * 1s }

fn answer() -> Rule<Kind> { holds(Kind.answer) }
fn missing() -> Rule<Kind> { holds(Kind.missing) }

fn reply() -> Check<Kind> {
  Check { name: "reply", trigger: :request, rule: eventually(answer(), within(5s)) }
}

fn answered() -> Check<Kind> {
  Check { name: "answered", trigger: :request, rule: eventually(answer()) }
}

fn main() {
  baseline = peak_memory()
  run_late_requests()
  run_behind_old_case(eventually(missing()))
  run_behind_old_case(always(holds(Kind.request).implies(eventually(missing()))))
  run_bursts()
  run_passing_keys()
  used = peak_memory() - baseline
  Console.print("with few cases open at a time: peak {used / 1000} KB")
  if used > flat_limit { fail Failed { why: "memory grew with the settled cases" } }

  run_one_answer_to_all()
  compare_costs("a deadline", window => eventually(missing(), within(window)))
  compare_costs("a late window", window => {
    until(negate(missing()), missing(), between(window / 2, window))
  })

  compare_costs("a deadline inside a window", window => {
    eventually(eventually(missing(), within(3s)), within(window))
  })

  compare_costs("cases that settle beside old ones", window => {
    all_of([always(negate(missing()), within(window)), eventually(answer(), within(0s))])
  })
}

fn run_late_requests() {
  var audit = Audit.new([reply()], is_kind, key_of)
  for n in 0..long_stream { _ = audit.observe(second(n), Event { kind: :request }) }
  expect_counts(audit, "reply", Counts { opened: long_stream, breached: long_stream - 6, open: 6 })
}

// The first event's case waits on `lasting` for good, and each later one is kept within a second.
fn run_behind_old_case(lasting: Rule<Kind>) {
  soon = all_of([negate(holds(Kind.first)), eventually(answer(), within(1s))])
  var audit = Audit.new([Check { name: "old", rule: any_of([lasting, soon]) }], is_kind, key_of)
  _ = audit.observe(second(0), Event { kind: :first })
  for n in 1..=long_stream {
    _ = audit.observe(second(n), Event { kind: if n % 2 == 0 { :answer } else { :request } })
  }

  expect_counts(audit, "old", Counts { opened: long_stream + 1, kept: long_stream, open: 1 })
}

// Each key in turn has a burst of requests and one answer, and then stays live.
fn run_bursts() {
  var audit = Audit.new([reply(), answered()], is_kind, key_of)
  for key in 0..300 {
    for _ in 0..1000 {
      _ = audit.observe(second(key), Event { key, kind: :request })
    }

    _ = audit.observe(second(key), Event { key, kind: :answer })
  }

  expect_counts(audit, "answered", Counts { opened: 300_000, kept: 300_000 })
}

fn run_passing_keys() {
  var audit = Audit.new([reply()], is_kind, key_of)
  for key in 0..300_000 {
    _ = audit.observe(second(0), Event { key, kind: :request })
    if key % 2 == 0 { _ = audit.close(key) } else { _ = audit.retire(key) }
  }

  expect_counts(audit, "reply", Counts { opened: 300_000, breached: 150_000, dropped: 150_000 })
}

fn run_one_answer_to_all() {
  started = cpu_micros()
  var audit = Audit.new([reply(), answered()], is_kind, key_of), reported = 0
  for n in 0..=200_000 {
    reported += audit.observe(second(n), Event {
      kind: if n < 200_000 { :request } else { :answer },
    }).size
  }

  expect_counts(audit, "reply", Counts { opened: 200_000, kept: 5, breached: 199_995 })
  expect_counts(audit, "answered", Counts { opened: 200_000, kept: 200_000 })
  if reported != 199_995 { fail Failed { why: "{reported} breaches were reported" } }

  taken = Duration.from_ms((cpu_micros() - started) / 1000)
  Console.print("200,000 requests and one answer: {taken}")
  if taken > 10s { fail Failed { why: "that should take seconds at most" } }
}

fn compare_costs(name: Str, rule_for: fn(Duration) -> Rule<Kind>) {
  few = cost_of(rule_for(20s))
  many = cost_of(rule_for(50_000s))
  Console.print("{name}: {few} ns an event with few cases open, and {many} ns with many")

  // They should be level. The margin is for caches, and for a busy machine.
  if many > 8 * few {
    fail Failed { why: "an event's cost grew with the open cases" }
  }
}

// Returns the nanoseconds of CPU time that an event takes, with one each second. Every other event
// is an answer, and each opens a case.
fn cost_of(rule: Rule<Kind>) -> Int {
  event_count = 200_000
  started = cpu_micros()
  var audit = Audit.new([Check { name: "timed", rule }], is_kind, key_of)
  for n in 0..event_count {
    _ = audit.observe(second(n), Event { kind: Kind.all[n % 2] })
  }

  _ = audit.finish()
  (cpu_micros() - started) * 1000 / event_count
}

fn expect_counts(audit: EventAudit, name: Str, expected: Counts) {
  counts = audit.counts(name) else fail Failed { why: "there's no check named {name}" }
  if counts != expected {
    fail Failed { why: "{name} has {counts}, and not {expected}" }
  }
}

fn peak_memory() -> Int {
  :ok(_, _, bytes) = Process.resource_usage() else fail Failed { why: "can't measure memory" }
  bytes
}

fn cpu_micros() -> Int {
  :ok(user, system, _) = Process.resource_usage() else fail Failed { why: "can't measure time" }
  user + system
}
