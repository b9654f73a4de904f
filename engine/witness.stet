// Turns the grounds of a wire's value into a witness.
import ../verdicts { Evidence, Sighting, Witness }
import ./circuit { Circuit, Wire }

// `cause` is what has just happened, to give the wire its value.
pub fn witness_for<Event: Owned>(
  edit circuit: Circuit<Evidence<Event>>,
  wire: Wire<Evidence<Event>>,
  now: Moment,
  cause: [Evidence<Event>],
) -> Witness<Event> {
  var evidence = circuit.explain(wire)

  // A window that the end of the stream cuts short never reaches its deadline.
  if cause is [:end_of_stream(_)] {
    evidence.retain(item => item is not :deadline(_, _) or item.at() < now)
  }

  evidence.extend(cause)
  Witness { decided_at: now, evidence: in_order_without_repeats(evidence) }
}

fn in_order_without_repeats<Event: Owned>(
  take evidence: List<Evidence<Event>>,
) -> List<Evidence<Event>> {
  claim every item in old evidence {
    any kept in result { is_same(item, kept) }
  }

  evidence.sort_by(order_of)
  evidence.dedup_by(order_of)
  evidence
}

// A deadline comes after the events at its own time, since those are inside its window. Two
// deadlines can share a time and a position, if a key started afresh between their events.
fn order_of<Event: Owned>(item: Evidence<Event>) -> (Moment, Int, Int, Moment) {
  match item {
    :event(sighting) => (sighting.at, 0, sighting.position, sighting.at)
    :deadline(at, opened_by) => (at, 1, opened_by.position, opened_by.at)
    :end_of_stream(at) => (at, 2, 0, at)
  }
}

spec fn is_same<Event: Owned>(a: Evidence<Event>, b: Evidence<Event>) -> Bool {
  match a {
    :event(seen) => b is :event(other) and is_same_event(seen, other)
    :deadline(at, seen) => b is :deadline(due, other) and at == due and is_same_event(seen, other)
    :end_of_stream(at) => b is :end_of_stream(end) and at == end
  }
}

// A key that starts afresh uses its positions again, but never at the same time.
spec fn is_same_event<Event: Owned>(a: Sighting<Event>, b: Sighting<Event>) -> Bool {
  a.at == b.at and a.position == b.position
}
