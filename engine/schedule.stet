// Keys in the order that they fall due, such as by their alarms. The schedule's owner knows each
// key's slot, and says so whenever that changes. The inline methods run at every event, and usually
// have nothing to do.
import sorted { SortedMap }

// A time, and a key's serial number, which breaks ties in the order that keys started.
pub type Slot = (Moment, Int)

pub type Schedule<K: Key + Owned + Copy> { keys: SortedMap<Slot, K> }
  claim @keys.is_valid()

pub fn Schedule.new() -> Schedule<K> {
  claim every key: K { result.has_only_at(key, none) }

  Schedule { keys: SortedMap.new() }
}

pub fn Schedule.is_empty(self) -> Bool { @keys.is_empty() }

// Returns the first time that's before `by`, and its key, which stays there until it's moved.
pub inline fn Schedule.first_due(self, by: Moment) -> (Moment, K)? {
  claim if result is some((at, key)) {
    at < by and any slot: Slot { slot.0 == at and @has_at(key, slot) }
  } else {
    every key: K {
      every slot: Slot { slot.0 >= by or not @has_at(key, slot) }
    }
  }

  first = try @keys.first()
  if first.key.0 < by { (first.key.0, first.value) } else { none }
}

// Moves a key from one slot to another. None means that it isn't in the schedule.
pub inline fn Schedule.move(edit self, key: K, from: Slot?, to: Slot?) {
  proved require @has_only_at(key, from)
  proved require if to is some(slot) {
    every other: K { other == key or not @has_at(other, slot) }
  }

  claim @has_only_at(key, to)
  claim every other: K { other == key or @is_same_for(other, old self) }

  if from == to { return }
  if from is some(slot) { _ = @keys.remove(slot) }
  if to is some(slot) { _ = @keys.put(slot, key) }
}

pub spec fn Schedule.has_at(self, key: K, slot: Slot) -> Bool { @keys.get(slot) == key }

// The key is in this slot and no other. With none, it's nowhere in the schedule.
pub spec fn Schedule.has_only_at(self, key: K, slot: Slot?) -> Bool {
  (if slot is some(own) { @has_at(key, own) })
    and every other: Slot { slot == other or not @has_at(key, other) }
}

pub spec fn Schedule.is_same_for(self, key: K, earlier: Schedule<K>) -> Bool {
  every slot: Slot { @has_at(key, slot) == earlier.has_at(key, slot) }
}
