// Runs long streams through the built package, and fails if memory grows with their length, or
// faster than their windows do.
import random

import ../monitors { Monitor }
import ../rules {
  Rule, all_of, always, between, eventually, holds, negate, once, since, until, within,
}
import ./support/measure { Failed, peak_memory }

const long_stream = 1_000_000
const kind_count = 40

// Keeping even 16 bytes for each event of a long stream would go over this.
const flat_limit = 12_000_000

type Kind = request | answer | noise | missing

data Event { key: Int, kind: Kind }

fn is_kind(event: Event, kind: Kind) -> Bool { event.kind == kind }
fn key_of(event: Event) -> Int { event.key }

fn on_request(rule: Rule<Kind>) -> Rule<Kind> { always(holds(Kind.request).implies(rule)) }
fn answer() -> Rule<Kind> { holds(Kind.answer) }
fn missing() -> Rule<Kind> { holds(Kind.missing) }

fn main() {
  baseline = peak_memory()
  run("answered in time", on_request(eventually(answer(), within(1s))))
  run("never answered", on_request(eventually(missing())))
  run("always inside always", on_request(always(negate(missing()))))
  run("since, with no window", on_request(negate(since(negate(answer()), missing()))))
  run(
    "since, waiting on the future",
    on_request(since(always(negate(missing())), eventually(missing()))),
  )
  run("nested windows", nested_windows(100ms), 200_000)
  run_orders()
  run_bursts("bursts that are answered", on_request(eventually(answer(), within(1s))))
  run_bursts("bursts whose windows close", delayed_windows())
  run_many_kinds("40 kinds of request in turn", n => 1 << (n % kind_count))
  run_many_kinds("40 kinds of request in any mix", n => random.new(n).below(1 << kind_count))
  if peak_memory() - baseline > flat_limit { fail Failed { why: "memory grew with the stream" } }

  // Five times the width may take five times the memory, and twice that if a list has just doubled.
  // Quadratic memory would take 25 times as much.
  run("nested windows, 5,000 events wide", nested_windows(5s), 50_000)
  narrow = peak_memory()
  run("nested windows, 25,000 events wide", nested_windows(25s), 250_000)
  if peak_memory() > 10 * narrow { fail Failed { why: "memory grew faster than the windows" } }
}

fn nested_windows(width: Duration) -> Rule<Kind> {
  window = between(width, 2 * width)
  calm = always(negate(missing()), window)
  was_missing = once(eventually(missing(), within(width)), window)
  on_request(until(negate(was_missing), all_of([answer(), calm]), window))
}

fn delayed_windows() -> Rule<Kind> {
  window = between(1s, 2s)
  was_missing = once(eventually(missing(), within(1s)), window)
  on_request(all_of([always(negate(missing()), window), negate(was_missing)]))
}

// One key gets an event every millisecond, and has to stay undecided.
fn run(name: Str, rule: Rule<Kind>, event_count: Int = long_stream) {
  started = Clock.monotonic()
  var monitor = Monitor.new(rule, is_kind, key_of), rng = random.new(1)
  for n in 0..event_count {
    event = Event { key: 0, kind: Kind.all[rng.below(3)] }
    if not monitor.observe(Moment.epoch() + n * 1ms, event).is_empty() {
      fail Failed { why: "{name} was decided early" }
    }
  }

  print_cost(name, started, event_count)
}

// Keys come and go, a thousand at a time, with deadlines that are far off.
fn run_orders() {
  started = Clock.monotonic()
  var monitor = Monitor.new(on_request(eventually(answer(), within(24h))), is_kind, key_of)
  for n in 0..long_stream {
    _ = monitor.observe(Moment.epoch() + n * 1ms, Event { key: n, kind: :request })
    if n >= 1000 and monitor.close(n - 1000) is not some(:violated(_)) {
      fail Failed { why: "an unanswered order wasn't violated" }
    }
  }

  print_cost("a new key for each event", started, long_stream)
}

// Each key in turn has a burst of requests and one answer, and then stays live. It has to give the
// burst's room back.
fn run_bursts(name: Str, rule: Rule<Kind>) {
  started = Clock.monotonic()
  (key_count, burst) = (500, 600)
  var monitor = Monitor.new(rule, is_kind, key_of)
  for key in 0..key_count {
    for n in 1..=burst {
      event = Event { key, kind: if n == burst { :answer } else { :request } }
      if not monitor.observe(Moment.epoch() + key * 10s + n * 100us, event).is_empty() {
        fail Failed { why: "{name} was decided early" }
      }
    }
  }

  print_cost(name, started, key_count * burst)
}

// Each kind of request is a bit of an event, and has an answer of its own, which never comes.
fn run_many_kinds(name: Str, event_at: fn(Int) -> Int) {
  started = Clock.monotonic()
  event_count = 200_000
  parts = List.filled_by(kind_count, bit => holds(1 << bit).implies(eventually(holds(0))))
  var monitor = Monitor.new(always(all_of(parts)), has_bit, only_key)
  for n in 0..event_count {
    if not monitor.observe(Moment.epoch() + n * 1ms, event_at(n)).is_empty() {
      fail Failed { why: "{name} was decided early" }
    }
  }

  print_cost(name, started, event_count)
}

fn has_bit(event: Int, bit: Int) -> Bool { (event & bit) != 0 }
fn only_key(_event: Int) -> Int { 0 }

fn print_cost(name: Str, started: MonotonicTime, event_count: Int) {
  nanoseconds = (Clock.monotonic() - started).micros() * 1000 / event_count
  Console.print("{name}: {nanoseconds} ns an event, peak {peak_memory() / 1_000_000} MB")
}
