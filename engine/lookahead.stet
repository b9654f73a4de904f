// The "and" or the "or" of the wires that are fed between now and a deadline, for many overlapping
// windows at once, with a constant number of gates for each window and each wire.
//
// Windows form groups. A group takes in new windows until its first one closes, and at that moment,
// its pivot, all of its windows are open. So each of them has two parts:
// - From its start to the pivot. These are suffixes of one chain.
// - From the pivot to its deadline. That's the same part of the window before it, and one more
//   stretch, which gets the wires that are fed while this window is the oldest.
import ./circuit { Circuit, Compaction, Input, Join, Wire, neutral }
import ./grounds { Grounds }

pub type Lookahead<Fact: Owned> {
  join: Join,
  windows: Deque<OpenWindow<Fact>> = Deque(),
  newest_group: Group<Fact>? = none,  // This is none once that group has reached its pivot.
}

type OpenWindow<Fact: Owned> {
  deadline: Moment,
  grounds: Grounds<Fact>,
  stretch: Input,
  is_first: Bool,
}

type Group<Fact: Owned> { to_pivot: Input, from_pivot: Wire<Fact> }

pub fn Lookahead.new(join: Join) -> Lookahead<Fact> { Lookahead { join } }

pub fn Lookahead.entry_count(self) -> Int { @windows.size }

pub fn Lookahead.next_deadline(self) -> Moment? { @windows.first()?.deadline }

// Opens a window, and returns its value. If it closes without a decisive wire, it cites `grounds`.
pub fn Lookahead.open(
  edit self,
  edit circuit: Circuit<Fact>,
  deadline: Moment,
  take grounds: Grounds<Fact>,
) -> Wire<Fact> {
  require deadline >= (@windows.last()?.deadline else deadline)

  at_end = not @join.decisive
  stretch = circuit.input(at_end)
  @windows.push_back(OpenWindow { deadline, grounds, stretch, is_first: @newest_group is none })

  group = @newest_group.take()
    else Group<Fact> { to_pivot: circuit.input(at_end), from_pivot: neutral(@join) }
  from_pivot = circuit.link(@join, stretch.wire(), group.from_pivot)
  @newest_group = Group { to_pivot: group.to_pivot, from_pivot }
  circuit.pair(
    @join,
    :fixed(at_end, grounds),
    circuit.pair(@join, group.to_pivot.wire(), from_pivot),
  )
}

pub fn Lookahead.feed(edit self, edit circuit: Circuit<Fact>, wire: Wire<Fact>) {
  is_decisive = circuit.decides(@join, wire)
  if edit @newest_group is some(group)
      and circuit.extend(group.to_pivot, @join, wire) is some(tail) {
    group.to_pivot = tail
  }

  if edit @windows.first() is some(oldest) and not oldest.is_first {
    if circuit.extend(oldest.stretch, @join, wire) is some(tail) { oldest.stretch = tail }
  }

  if is_decisive {
    @windows.clear()
    @newest_group = none
  }
}

// Closes the oldest window, and returns the grounds that it was opened with.
pub fn Lookahead.close_oldest(edit self, edit circuit: Circuit<Fact>) -> Grounds<Fact> {
  require @next_deadline() is not none

  oldest = @windows.pop_front() else never
  if oldest.is_first {
    group = @newest_group.take() else panic("a group lasts until its first window closes")
    circuit.define(group.to_pivot, neutral(@join))
  }

  circuit.define(oldest.stretch, neutral(@join))
  oldest.grounds
}

pub fn Lookahead.move(edit self, edit compaction: Compaction<Fact>) {
  @windows.shrink_to_fit()
  for i in 0..@windows.size { compaction.move_input(edit @windows[i].stretch) }
  if edit @newest_group is some(group) {
    compaction.move_input(edit group.to_pivot)
    compaction.move(edit group.from_pivot)
  }
}
