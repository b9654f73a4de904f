// Turns the grounds of a wire's value into a witness.
import ../verdicts { Evidence, Witness }
import ./circuit { Circuit, Wire }

// `cause` is what has just happened, to give the wire its value.
pub fn witness_for<Event: Owned>(
  edit circuit: Circuit<Evidence<Event>>,
  wire: Wire<Evidence<Event>>,
  now: Moment,
  cause: [Evidence<Event>],
) -> Witness<Event> {
  var evidence = circuit.explain(wire)

  // A window that the end of the stream cuts short never reaches its deadline.
  if cause is [:end_of_stream(_)] {
    evidence.retain(item => item is not :deadline(_, _) or item.at() < now)
  }

  evidence.extend(cause)
  evidence.sort_by(order_of)
  evidence.dedup_by(order_of)
  Witness { decided_at: now, evidence }
}

// A deadline comes after the events at its own time, since those are inside its window.
fn order_of<Event: Owned>(item: Evidence<Event>) -> (Moment, Int, Int) {
  match item {
    :event(sighting) => (sighting.at, 0, sighting.position)
    :deadline(at, opened_by) => (at, 1, opened_by.position)
    :end_of_stream(at) => (at, 2, 0)
  }
}
