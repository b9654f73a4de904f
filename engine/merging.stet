// Merges repeated obligations during a compaction, so that a rule such as
// `always(request implies eventually(answer))` doesn't grow by a link for each request.
//
// A link is redundant if one nearer the head of its chain has the same join and an equivalent first
// operand. Once windows have closed, a rule has only finitely many inequivalent obligations, so its
// chains stay bounded. Removing such a link never changes when the chain gets its value.

part of circuit

// Removing a repeat copies the links before it. With no limit, a chain of thousands of different
// obligations would take quadratic time and memory. A repeat that's further away is just kept.
const most_links_to_copy = 32

// Builds a circuit in which no gate has a value yet, and leaves out redundant links.
type Merger<Fact: Owned> {
  circuit: Circuit<Fact>,
  shapes: List<Shape> = [],  // One for each gate.
  classes: Map<(Join, Int, Int), Int> = Map(),  // By a formula's join and its operands' classes.
  links: Set<(Int, Join, Int)> = Set(),  // Each link's chain, join and first operand's class.
  has_merged: Bool = false,
}

// Gates of one class always have the same value, though they may cite different grounds. A chain is
// known by its last gate.
type Shape { class: Int, chain: Int }

fn Merger.input(edit self, at_end: Bool) -> Wire<Fact> {
  input = @circuit.input(at_end)
  @shapes.push(Shape { class: input.gate, chain: input.gate })
  input.wire()
}

fn Merger.build(edit self, take formula: Formula<Fact>) -> Wire<Fact> {
  if formula is Formula { role: :link, join, first: :gate(first), second: :gate(rest) }
      and @links.has((@shapes[rest].chain, join, @shapes[first].class)) {
    return @build_without_repeat(formula, @shapes[first].class, rest)
  }

  @add(formula)
}

// Other gates may read the rest of the chain, so the links before the repeat are copied.
fn Merger.build_without_repeat(
  edit self,
  take head: Formula<Fact>,
  class: Int,
  rest: Int,
) -> Wire<Fact> {
  var kept = List<Formula<Fact>>(), next = Wire<Fact>.gate(rest)
  loop {
    // The repeat may have been on another branch that ends in the same gate.
    link = @link_at(next) else return @add(head)
    next = link.second
    if link.join == head.join and @class_of(link.first) == class { break }
    if kept.size == most_links_to_copy { return @add(head) }
    kept.push(link)
  }

  @has_merged = true
  for link in reverse kept { next = @add(Formula { ..link, second: next }) }
  merged = @add(Formula { ..head, second: next })

  // With only one kind of join in between, the head has just put the links in another order.
  if merged is :gate(id) and kept.all(link => link.join == head.join) {
    @shapes[id].class = @shapes[rest].class
  }

  merged
}

fn Merger.add(edit self, take formula: Formula<Fact>) -> Wire<Fact> {
  id = @circuit.size()
  wire = @circuit.build(formula)
  if @circuit.size() == id { return wire }

  // If an operand is fixed, and so neutral, or both have one class, the gate has that class too.
  class = match (@class_of(formula.first), @class_of(formula.second)) {
    (some(first), some(second)) if first != second =>
      copy @classes.get_or_insert((formula.join, first, second), id)
    (first, second) => first else second else panic("two fixed operands need no gate")
  }

  var chain = id
  if formula.role == :link and @class_of(formula.first) is some(first) {
    if formula.second is :gate(rest) { chain = @shapes[rest].chain }
    @links.add((chain, formula.join, first))
  }

  @shapes.push(Shape { class, chain })
  wire
}

fn Merger.class_of(self, wire: Wire<Fact>) -> Int? {
  if wire is :gate(id) { @shapes[id].class } else { none }
}

fn Merger.link_at(self, wire: Wire<Fact>) -> Formula<Fact>? {
  :gate(id) = wire else return none
  :formula(formula) = @circuit.gates[id].logic else return none
  if formula.role == :link { formula } else { none }
}
