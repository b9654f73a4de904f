// The "and" or the "or" of a queue of timed wires, with a constant number of gates for each.
//
// The queue is two stacks. Each entry in `leaving` is already joined with those that leave after
// it, and `arriving` has a running total, so the whole queue's value takes one more gate.
import ./circuit { Circuit, Compaction, Join, Wire, neutral }

pub type Lookback<Fact: Owned> {
  join: Join,
  leaving: List<Timed<Fact>>,   // The oldest is last.
  arriving: List<Timed<Fact>>,  // The newest is last.
  arriving_total: Wire<Fact>,
}

type Timed<Fact: Owned> { at: Moment, wire: Wire<Fact> }

pub fn Lookback.new(join: Join) -> Lookback<Fact> {
  Lookback { join, leaving: [], arriving: [], arriving_total: neutral(join) }
}

pub fn Lookback.push(edit self, edit circuit: Circuit<Fact>, at: Moment, wire: Wire<Fact>) {
  if circuit.is_neutral(@join, wire) { return }

  // A decisive wire outlasts the older ones, so they can no longer matter.
  if circuit.decides(@join, wire) { self = Lookback.new(@join) }
  @arriving.push(Timed { at, wire })
  @arriving_total = circuit.link(@join, wire, @arriving_total)
}

pub fn Lookback.entry_count(self) -> Int { @leaving.size + @arriving.size }

pub fn Lookback.oldest_time(self) -> Moment? { @leaving.last()?.at else @arriving.first()?.at }

pub fn Lookback.drop_oldest(edit self, edit circuit: Circuit<Fact>) {
  require @oldest_time() is not none

  if @leaving.is_empty() {
    var total = neutral<Fact>(@join)
    for entry in reverse @arriving {
      total = circuit.link(@join, entry.wire, total)
      @leaving.push(Timed { at: entry.at, wire: total })
    }

    @arriving = []
    @arriving_total = neutral(@join)
  }

  _ = @leaving.pop()
  if @leaving.is_empty() { @leaving.shrink_to_fit() }
}

pub fn Lookback.total(self, edit circuit: Circuit<Fact>) -> Wire<Fact> {
  oldest = @leaving.last() else return @arriving_total
  circuit.pair(@join, @arriving_total, oldest.wire)
}

pub fn Lookback.move(edit self, edit compaction: Compaction<Fact>) {
  for edit entry in @leaving { compaction.move(edit entry.wire) }
  for edit entry in @arriving { compaction.move(edit entry.wire) }
  compaction.move(edit @arriving_total)
}
