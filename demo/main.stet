// A payment service watches its orders. Each has to be paid within a minute of being placed, and
// mustn't ship unless it has been paid and not refunded since.
import ../monitors { Monitor, Report }
import ../rules { Rule, all_of, always, eventually, holds, negate, since, within }
import ../verdicts { Evidence }

type Action = placed | paid | refunded | shipped

data Event { order: Text, action: Action }

fn is_action(event: Event, action: Action) -> Bool { event.action == action }
fn order_of(event: Event) -> Text { event.order }

fn order_rule() -> Rule<Action> {
  paid_in_time = holds(Action.placed).implies(eventually(holds(Action.paid), within(1m)))
  still_paid = since(negate(holds(Action.refunded)), holds(Action.paid))
  always(all_of([paid_in_time, holds(Action.shipped).implies(still_paid)]))
}

fn main() {
  events: List<(Duration, Event)> = [
    (0s, Event { order: "A", action: :placed }),
    (5s, Event { order: "B", action: :placed }),
    (10s, Event { order: "C", action: :placed }),
    (20s, Event { order: "A", action: :paid }),
    (25s, Event { order: "C", action: :paid }),
    (30s, Event { order: "C", action: :refunded }),
    (40s, Event { order: "A", action: :shipped }),
    (45s, Event { order: "C", action: :shipped }),
  ]

  start = Moment.epoch()
  var monitor = Monitor.new(order_rule(), is_action, order_of)
  for (offset, event) in events { print_reports(monitor.observe(start + offset, event)) }

  // Nothing more happens, but a deadline passes.
  print_reports(monitor.advance(start + 2m))

  _ = monitor.observe(start + 50s, Event { order: "B", action: :paid }) catch refusal {
    Console.print("B's payment is refused, since it's dated {refusal.now - refusal.at} ago")
  }

  print_reports(monitor.finish())
}

fn print_reports(reports: [Report<Event, Text>]) {
  for report in reports {
    (outcome, witness) = match report.verdict {
      :satisfied(found) => ("satisfied", found)
      :violated(found) => ("violated", found)
      :undecided => never
    }

    Console.print("order {report.key}: {outcome}")
    for item in witness.evidence { Console.print("  {item.at().seconds()}s {describe(item)}") }
  }
}

fn describe(item: Evidence<Event>) -> Text {
  match item {
    :event(seen) => "it was {seen.event.action.name}"
    :deadline(_, opened_by) => "time ran out after it was {opened_by.event.action.name}"
    :end_of_stream(_) => "the stream ended"
  }
}
