// Turns the grounds of a wire's value into a witness.
import ../verdicts { Evidence, Sighting, Witness }
import ./circuit { Circuit, Wire }

// `cause` is what has just happened, to give the wire its value.
pub fn witness_for<Event: Owned>(
  edit circuit: Circuit<Evidence<Event>>,
  wire: Wire<Evidence<Event>>,
  now: Moment,
  cause: [Evidence<Event>],
) -> Witness<Event> {
  var evidence = circuit.explain(wire)

  // A window that the end of the stream cuts short never reaches its deadline.
  if cause is [:end_of_stream(_)] {
    evidence.retain(item => item is not :deadline(_, _) or item.at() < now)
  }

  evidence.extend(cause)
  Witness { decided_at: now, evidence: in_order_without_repeats(evidence) }
}

fn in_order_without_repeats<Event: Owned>(
  take evidence: List<Evidence<Event>>,
) -> List<Evidence<Event>> {
  claim every item in old evidence {
    any kept in result { is_same(item, kept) }
  }

  evidence.sort_by(place_of)
  evidence.dedup_by(place_of)
  evidence
}

// Where a piece of evidence goes in a witness. Places are compared field by field, and evidence
// that has the same place is a repeat. Two deadlines can differ only in `seen_at`, if a key started
// afresh between their events.
data Place { at: Moment, kind_rank: Int, position: Int, seen_at: Moment }

Place is Ordered

// The kinds of evidence, in the order that they take at one time. A deadline comes after the events
// at its own time, since those are inside its window.
type Kind = event | deadline | end_of_stream

fn Place.new(at: Moment, kind: Kind, position: Int, seen_at: Moment) -> Place {
  Place { at, kind_rank: Int(kind), position, seen_at }
}

fn place_of<Event: Owned>(item: Evidence<Event>) -> Place {
  match item {
    :event(seen) => Place(seen.at, :event, seen.position, seen.at)
    :deadline(at, opened_by) => Place(at, :deadline, opened_by.position, opened_by.at)
    :end_of_stream(at) => Place(at, :end_of_stream, 0, at)
  }
}

spec fn is_same<Event: Owned>(a: Evidence<Event>, b: Evidence<Event>) -> Bool {
  match a {
    :event(seen) => b is :event(other) and is_same_event(seen, other)
    :deadline(at, seen) => b is :deadline(due, other) and at == due and is_same_event(seen, other)
    :end_of_stream(at) => b is :end_of_stream(end) and at == end
  }
}

// A key that starts afresh uses its positions again, but never at the same time.
spec fn is_same_event<Event: Owned>(a: Sighting<Event>, b: Sighting<Event>) -> Bool {
  a.at == b.at and a.position == b.position
}
