import ../tests/model { second }

// There are few of each, so that times keep tying and keys keep moving.
type Few = Int where 0 <= it <= 3

data Move { key: Few, to: Few? }

test "the first key due is the earliest, and ties go by serial number" (moves: List<Move>) {
  // Each key is its own serial number.
  var schedule = Schedule<Int>.new(), slots = List<Slot?>.filled(4, none)
  for move in moves {
    to: Slot? = move.to.map(at => (second(at), Int(move.key)))
    schedule.move(move.key, slots[move.key], to)
    slots[move.key] = to

    taken = slots.filter_map(slot => slot)
    expect schedule.is_empty() == taken.is_empty()
    for by in 0..=4 {
      expect schedule.first_due(second(by)) == taken.filter(slot => slot.0 < second(by)).min()
    }
  }
}
