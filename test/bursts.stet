// Each key in turn has a burst of events, and then stays live. Fails if the keys keep their bursts'
// memory once those have left the rule's windows.
import ../monitors { Monitor }
import ../rules { Rule, always, any_of, at_least, eventually, holds, once, within }
import ./support/measure { Failed, peak_memory }

const key_count = 100
const burst_size = 3000

// Keeping 40 bytes for each event would go over this.
const limit = 10_000_000

type Afterward = silence | trickle

// An event is just its key, and a condition is just its answer.
fn meets(_event: Int, condition: Bool) -> Bool { condition }
fn key_of(event: Int) -> Int { event }

fn unanswered() -> Rule<Bool> { eventually(holds(false)) }

fn main() {
  baseline = peak_memory()
  cases: List<(Text, Rule<Bool>, Afterward)> = [
    ("a delayed once", once(holds(true), at_least(2s)), :trickle),
    ("once, waiting on the future", once(unanswered(), within(500ms)), :silence),
  ]

  for (name, rule, afterward) in cases {
    run(rule, afterward)
    used = peak_memory() - baseline
    Console.print("{name}, then {afterward.name}: peak {used / 1_000_000} MB")
    if used > limit { fail Failed { why: "{name} kept its bursts" } }
  }
}

// There's a burst each second. A trickle is one event a second for each earlier key.
fn run(rule: Rule<Bool>, afterward: Afterward) {
  var monitor = Monitor.new(always(any_of([rule, unanswered()])), meets, key_of)
  for key in 0..key_count {
    var events = List<Int>.filled(burst_size, key)
    if afterward is :trickle { events += List<Int>.filled_by(key, earlier => earlier) }
    for event in events {
      if not monitor.observe(Moment.epoch() + key * 1s, event).is_empty() {
        fail Failed { why: "the rule was decided early" }
      }
    }
  }
}
