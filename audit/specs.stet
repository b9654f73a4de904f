// The terms that an audit's claims use. None of this runs, and it's kept apart from the code that
// it checks even where they look alike.

part of audits

// Since `earlier`, only counts of open cases have fallen, and each check's count of breached cases
// has risen by the number of these breaches that have its name.
spec fn Audit.has_counted(
  self,
  breaches: [Breach<Event, K>],
  earlier: Audit<Event, Condition, K>,
) -> Bool {
  identical(@checks, earlier.checks)
    and @tallies.size == @checks.size
    and earlier.tallies.size == @checks.size
    and every i in 0..@checks.size {
      @tallies[i].has_not_fallen(earlier.tallies[i])
        and @tallies[i].breached
          == earlier.tallies[i].breached + count_named(breaches, @checks[i].name)
    }
}

spec fn Audit.has_dropped_none(self, earlier: Audit<Event, Condition, K>) -> Bool {
  @tallies.size == earlier.tallies.size
    and every i in 0..@tallies.size { @tallies[i].dropped == earlier.tallies[i].dropped }
}

// No other key's cases or progress is different, and nor is the clock or any check.
spec fn Audit.differs_only_at(self, key: K, earlier: Audit<Event, Condition, K>) -> Bool {
  @now == earlier.now and identical(@checks, earlier.checks) and every other: K {
    other == key or identical(@live.get(other), earlier.live.get(other))
  }
}

spec fn Audit.is_due(self, key: K, by: Moment) -> Bool {
  @live.get(key) is some(docket) and docket.alarm is some(at) and at < by
}

spec fn Audit.is_idle_by(self, key: K, by: Moment) -> Bool {
  @idle_limit is some(limit)
    and @live.get(key) is some(docket)
    and by.micros() > docket.latest_event_at.micros() + limit.micros()
}

// Each key that was live, and isn't idle by `to`, still is. No key has started or had an event.
spec fn Audit.has_cleared_only_idle(self, to: Moment, earlier: Audit<Event, Condition, K>) -> Bool {
  every key: K {
    if @live.get(key) is some(docket) {
      earlier.live.get(key) is some(before) and docket.has_seen_the_same(before)
    } else {
      not earlier.live.has(key) or earlier.is_idle_by(key, to)
    }
  }
}

spec fn Audit.is_last(self, key: K) -> Bool {
  @live.get(key) is some(docket) and docket.serial == @next_serial - 1
}

spec fn Audit.is_fresh(self, key: K) -> Bool { @is_last(key) and @live[key].event_count == 0 }

// The key's latest event is at `at`. It has started afresh just if it was idle, or wasn't live.
spec fn Audit.has_taken_event(
  self,
  key: K,
  at: Moment,
  earlier: Audit<Event, Condition, K>,
) -> Bool {
  docket = @live.get(key) else return false
  docket.latest_event_at == at
    and if earlier.live.get(key) is some(before) and not earlier.is_idle_by(key, at) {
      docket.serial == before.serial and docket.event_count == before.event_count + 1
    } else {
      @is_last(key) and docket.event_count == 1
    }
}

// A key with no alarm before `to` is just as it was, unless it had no open case and is gone.
spec fn Audit.differs_only_where_due(
  self,
  to: Moment,
  earlier: Audit<Event, Condition, K>,
) -> Bool {
  every key: K {
    earlier.is_due(key, to)
      or identical(@live.get(key), earlier.live.get(key))
      or (not @live.has(key)
        and earlier.live.get(key) is some(docket)
        and not docket.has_open_case())
  }
}

// Only claims call this, since they can't call a method that edits.
fn advanced<Event: Owned, Condition: Owned + Copy, K: Key + Owned + Copy>(
  take audit: Audit<Event, Condition, K>,
  to: Moment,
) -> Audit<Event, Condition, K> {
  _ = audit.advance(to)
  audit
}
