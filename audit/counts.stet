// How a check's counts change, and the terms for claims about that.

part of audits

internal fn Counts.add<Event: Owned>(edit self, outcome: Outcome<Event>) {
  @opened += outcome.opened
  @kept += outcome.kept
  @breached += outcome.breached.size
  @open += outcome.opened - outcome.kept - outcome.breached.size
}

internal fn Counts.drop(edit self, count: Size) {
  @dropped += count
  @open -= count
}

spec fn Counts.is_balanced(self) -> Bool { @opened == @kept + @breached + @dropped + @open }

// The open cases have changed by `change`, the rest account for that, and none of them has fallen.
internal spec fn Counts.follows(self, earlier: Counts, change: Int) -> Bool {
  @open == earlier.open + change
    and @opened - @kept - @breached - @dropped
      == earlier.opened - earlier.kept - earlier.breached - earlier.dropped + change
    and @has_not_fallen(earlier)
}

spec fn Counts.has_not_fallen(self, earlier: Counts) -> Bool {
  @opened >= earlier.opened
    and @kept >= earlier.kept
    and @breached >= earlier.breached
    and @dropped >= earlier.dropped
}
