// Fails if the events that wait in a wide window slow down the rest of a rule.
import ../monitors { Monitor }
import ../rules { all_of, always, at_least, eventually, holds, once, within }
import ./support/measure { Failed, cpu_micros }

const event_count = 1_000_000

type Action = placed | paid | refunded

fn is_action(event: Action, action: Action) -> Bool { event == action }
fn only_key(_event: Action) -> Int { 0 }

fn main() {
  narrow = cost_with_delay(100ms)
  wide = cost_with_delay(200s)
  Console.print("an event takes {narrow} ns with a narrow window, and {wide} ns with a wide one")

  // They should be level. The margin is for caches, and for a busy machine.
  if wide > 8 * narrow { fail Failed { why: "an event's cost grew with the window" } }
}

// Returns the nanoseconds of CPU time that an event takes, with one every millisecond.
fn cost_with_delay(delay: Duration) -> Int {
  rule = always(all_of([
    holds(Action.placed).implies(eventually(holds(Action.paid), within(5s))),
    holds(Action.refunded).implies(once(holds(Action.paid), at_least(delay))),
  ]))

  started = cpu_micros()
  var monitor = Monitor.new(rule, is_action, only_key)
  for n in 0..event_count {
    if not monitor.observe(Moment.epoch() + n * 1ms, Action.all[n % 2]).is_empty() {
      fail Failed { why: "the rule was decided early" }
    }
  }

  (cpu_micros() - started) * 1000 / event_count
}
