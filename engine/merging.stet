// Merges repeated obligations during a compaction, so that a rule such as
// `always(request implies eventually(answer))` doesn't grow by a link for each request.
//
// A link's obligations are the parts of its first operand, since one event may open several. A link
// is redundant if every way to it leads through links with the same join that have equivalent ones.
// Once windows have closed, a rule has only finitely many inequivalent obligations, so its chains
// stay bounded. Emptying such a link never changes when the chain gets its value.
//
// Repeats are noted as a chain is built, from its last link to its head. They're emptied at the
// end, in the other direction, once it's known which links are read from elsewhere.

part of circuit

// Finding the class of a chain that mixes joins takes a search, and with no limit, those could take
// quadratic time. A circuit that has too few steps to merge its chains will grow until it has
// enough.
const search_steps_per_gate = 8

// Builds a circuit in which no gate has a value yet, and then empties its redundant links.
type Merger<Fact: Owned> {
  circuit: Circuit<Fact>,
  classes: Classes,
  shapes: List<Shape> = [],  // One for each gate.
  latest_links: Map<(Int, Join, Int), Int> = Map(),  // By chain, join and obligation's class.
  obligations: List<Int> = [],  // Those of the newest link. It's here only to reuse its memory.
}

// A chain is a line of links that each continue the one before. A run is a part of it with only one
// join, and a stretch is a part that's read only through its head.
type Shape {
  class: Int,
  chain: Int,  // The gate that its chain ends in.
  run: Int,    // The gate that its run ends in.
  is_continued: Bool = false,
  unrepeated_count: Int = 0,  // How many of its obligations no link nearer the head has.
  repeated_by: Int? = none,   // The last link to lower that count.
  stretch: Int? = none,       // The head of its stretch. This stays none if nothing reads the gate.
}

fn Merger.new(source: Circuit<Fact>) -> Merger<Fact> {
  source_size = source.size()
  var merger = Merger<Fact> {
    circuit: Circuit { last_grounds_id: source.last_grounds_id },
    classes: Classes(search_steps_per_gate * source_size),
  }

  // A compaction would otherwise spend much of its time on growing these.
  merger.circuit.gates.reserve(source_size)
  merger.circuit.readers.reserve(source_size)
  merger.shapes.reserve(source_size)
  merger
}

fn Merger.input(edit self, at_end: Bool) -> Wire<Fact> {
  input = @circuit.input(at_end)
  @shapes.push(Shape { class: class_of_input(input.gate), chain: input.gate, run: input.gate })
  input.wire()
}

fn Merger.build(edit self, take formula: Formula<Fact>) -> Wire<Fact> {
  id = @circuit.size()
  wire = @circuit.build(formula)
  if @circuit.size() == id { return wire }

  @shapes.push(Shape { class: 0, chain: id, run: id })
  repeats = if formula.role == :link { @add_to_chain(id, formula) } else { Repeats.nothing }
  @shapes[id].class = match (@class_of(formula.first), @class_of(formula.second)) {
    (some(first), some(second)) => match repeats {
      :nothing => @classes.of(Term { join: formula.join, first, second })
      :its_chain => @classes.of_repeat(Term { join: formula.join, first, second })
      :its_run => second
    }
    // A fixed operand is neutral, so the gate has the other one's class.
    (first, second) => first else second else panic("two fixed operands need no gate")
  }

  wire
}

// The shortest part of a new link's chain that has all of its obligations already.
type Repeats = its_run | its_chain | nothing

fn Merger.add_to_chain(edit self, id: Int, link: Formula<Fact>) -> Repeats {
  if link.second is :gate(rest) and not replace(edit @shapes[rest].is_continued, true) {
    @shapes[id].chain = @shapes[rest].chain
    if @link_at(rest)?.join == link.join { @shapes[id].run = @shapes[rest].run }
  }

  var has_new = false, furthest = id
  @obligations.clear()
  @circuit.list_obligations(link.join, link.first, edit @obligations)
  for gate in @obligations {
    match @latest_links.put((@shapes[id].chain, link.join, @shapes[gate].class), id) {
      none => has_new = true
      some(repeat) if repeat == id => continue
      some(repeat) => {
        @shapes[repeat].unrepeated_count -= 1
        @shapes[repeat].repeated_by = id
        furthest = min(furthest, repeat)
      }
    }

    @shapes[id].unrepeated_count += 1
  }

  if has_new { :nothing } else if furthest >= @shapes[id].run { :its_run } else { :its_chain }
}

// Splits a wire into gates whose join has its value. It looks only inside pairs, so the rule limits
// how many there are.
fn Circuit.list_obligations(self, join: Join, wire: Wire<Fact>, edit gates: List<Int>) {
  if wire is :gate(id) { gates.push(id) }
  var at = 0
  while gates.get(at) is some(id) {
    if @gates[id].logic is :formula(pair) and pair.role == :pair {
      match (pair.first, pair.second) {
        (:gate(first), :gate(second)) if pair.join == join => {
          gates[at] = first
          gates.push(second)
        }
        (:gate(only), :fixed(_, _)) | (:fixed(_, _), :gate(only)) => gates[at] = only
        else => at += 1
      }
    } else {
      at += 1
    }
  }
}

// Records that a wire is read by something other than the link before it.
fn share<Fact: Owned>(edit shapes: List<Shape>, wire: Wire<Fact>) {
  if wire is :gate(id) { shapes[id].stretch = id }
}

// Every wire that's held outside the circuit has to be shared first. Returns how many gates are
// still needed.
fn Merger.empty_redundant_links(edit self) -> Size {
  var needed: Size = 0

  // A gate's readers were built after it, so they've all been seen by the time that it is.
  for id in reverse 0..@circuit.size() {
    stretch = @shapes[id].stretch else continue
    needed += 1
    :formula(formula) = @circuit.gates[id].logic else continue
    if formula.role == :link and formula.second is :gate(rest) and @shapes[rest].stretch is none {
      @shapes[rest].stretch = stretch
    } else {
      share(edit @shapes, formula.second)
    }

    if @shapes[id].unrepeated_count == 0
        and @shapes[id].repeated_by is some(link)
        and @shapes[link].stretch == stretch {
      @circuit.empty_link(id)
      needed -= 1
    } else {
      share(edit @shapes, formula.first)
    }
  }

  needed
}

fn Circuit.empty_link(edit self, id: Int) {
  :formula(link) = edit @gates[id].logic else panic("a link is a formula")
  link.first = neutral(link.join)
  @spread_from(id)
}

fn Merger.class_of(self, wire: Wire<Fact>) -> Int? {
  if wire is :gate(id) { @shapes[id].class } else { none }
}

fn Merger.link_at(self, id: Int) -> read Formula<Fact>? {
  :formula(formula) = @circuit.gates[id].logic else return none
  if formula.role == :link { formula } else { none }
}
