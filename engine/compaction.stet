// Frees the gates that are no longer needed, by moving the others to a new circuit.

part of circuit

// Below this many gates, a compaction would cost more than it saves.
const smallest_to_compact = 32

// A compaction also goes through each entry that the circuit's owner holds, even one with no gate.
const most_entries_per_gate = 4

pub fn Circuit.is_worth_compacting(self, entry_count: Int) -> Bool {
  size = @gates.size
  if size < max(smallest_to_compact, entry_count / most_entries_per_gate) { return false }

  // Either sign means that the work since the last compaction is enough to pay for another.
  size > 2 * @compacted_size or @settled_count > size / 3
}

// The circuit's owner passes in each wire and input that it holds, and then calls `finish`.
pub type Compaction<Fact: Owned> {
  source: Circuit<Fact>,
  target: Merger<Fact>,
  moved: List<Wire<Fact>?>,  // What each of the source's gates has become.
  path: List<Int>,  // The stack that `move` works with. It's here only to reuse its memory.
}

pub fn Compaction.new(take source: Circuit<Fact>) -> Compaction<Fact> {
  moved = List<Wire<Fact>?>.filled(source.size(), none)
  target = Merger<Fact>.new(source)
  Compaction { source, target, moved, path: [] }
}

// The links that were merged away are still in the new circuit, until another compaction. They
// aren't counted as needed, or they would put that off for longer each time.
pub fn Compaction.finish(take self) -> Circuit<Fact> {
  needed = @target.empty_redundant_links()
  var circuit = take @target.circuit
  circuit.compacted_size = needed

  // It was given room for the whole source, which may have been a burst that's now over.
  if @source.size() > 4 * max(circuit.size(), smallest_to_compact) {
    circuit.gates.shrink_to_fit()
    circuit.readers.shrink_to_fit()
  }

  circuit
}

// A wire that has a value comes out fixed, with its grounds.
pub fn Compaction.move(edit self, edit wire: Wire<Fact>) {
  :gate(start) = wire else return
  @path.push(start)
  while @path.last() is some(id) {
    match @try_move(id) {
      :needs(operand) => @path.push(operand)
      :done(result) => {
        @moved[id] = result
        _ = @path.pop()
      }
    }
  }

  wire = copy @moved[start] else panic("the path's first gate is moved last")
  share(edit @target.shapes, wire)
}

pub fn Compaction.move_input(edit self, edit input: Input) {
  var wire = input.wire<Fact>()
  @move(edit wire)
  :gate(id) = wire else panic("an input has no value")
  input.gate = id
}

// Returns the gate's new number. It mustn't have a value yet.
pub fn Compaction.move_watched(edit self, gate: Int) -> Int {
  var wire = Wire<Fact>.gate(gate)
  @move(edit wire)
  :gate(id) = wire else panic("news is taken before a compaction")
  @target.circuit.watch(id)
  id
}

type Progress<Fact: Owned> = done(Wire<Fact>) | needs(operand: Int)

fn Compaction.try_move(edit self, id: Int) -> Progress<Fact> {
  if @moved[id] is some(wire) { return :done(wire) }

  match @source.gates[id].logic {
    :input(at_end) => :done(@target.input(at_end))
    :explained(wire) => :done(wire)
    :formula(formula) => {
      if @source.sole_operand(formula) is some(operand) { return @progress_of(operand) }

      first = match @progress_of(formula.first) {
        :done(wire) => wire
        :needs(operand) => return :needs(operand)
      }

      match @progress_of(formula.second) {
        :done(second) => :done(@target.build(Formula { ..formula, first, second }))
        :needs(operand) => :needs(operand)
      }
    }
  }
}

fn Compaction.progress_of(self, wire: Wire<Fact>) -> Progress<Fact> {
  :gate(id) = wire else return :done(wire)
  if @moved[id] is some(moved) { :done(moved) } else { :needs(id) }
}
