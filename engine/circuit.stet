// What one key still has to find out, as a circuit of three-valued "and" and "or" gates.
//
// An input stands for events that haven't come yet. When something is learned, the input is defined
// in terms of that, and values spread to the gates that read it. A gate gets its value at most
// once, so the work is constant for each gate, however many others are waiting.
import ./classes { Classes, Term, class_of_input }
import ./grounds { Grounds }

part compaction, explanation, merging

// One operand with the decisive value gives a gate that value. The other value is neutral.
pub table Join | decisive: Bool {
  both         | false
  either       | true
}

pub fn Join.dual(self) -> Join {
  if self == :both { :either } else { :both }
}

pub type Wire<Fact: Owned> = fixed(Bool, Grounds<Fact>) | gate(Int)

pub fn fixed<Fact: Owned>(value: Bool) -> Wire<Fact> { :fixed(value, Grounds<Fact>.empty()) }

pub fn neutral<Fact: Owned>(join: Join) -> Wire<Fact> { fixed(not join.decisive) }

// A gate that hasn't been defined yet.
pub type Input { gate: Int }

pub fn Input.wire<Fact: Owned>(self) -> Wire<Fact> { :gate(@gate) }

// A gate that has been explained holds a fixed wire, with its value and its grounds.
type Logic<Fact: Owned> = input(at_end: Bool) | formula(Formula<Fact>) | explained(Wire<Fact>)

// A link is one step in a chain of any length, such as one event's part in an `always`. It doesn't
// cite a neutral first operand, or a witness would grow with the stream. A pair cites both.
type Role = pair | link

type Formula<Fact: Owned> { role: Role, join: Join, first: Wire<Fact>, second: Wire<Fact> }

type Gate<Fact: Owned> {
  logic: Logic<Fact>,
  value: Bool? = none,
  is_watched: Bool = false,
  last_reader: Int? = none,
}

// The gates that read a gate form a linked list, so that a gate needs no allocation of its own.
type Reader { gate: Int, previous: Int? }

pub type Circuit<Fact: Owned> {
  gates: List<Gate<Fact>> = [],
  readers: List<Reader> = [],
  settled_count: Int = 0,
  news: List<Int> = [],                   // Watched gates that have got a value.
  last_grounds_id: Int = 0,               // Grounds outlive a compaction, so this does too.
  pub readonly compacted_size: Size = 0,  // How many gates the last compaction found to be needed.
}

pub fn Circuit.new() -> Circuit<Fact> { Circuit {} }

pub fn Circuit.size(self) -> Size { @gates.size }

pub fn Circuit.reserve(edit self, gate_count: Size) {
  @gates.reserve(gate_count)
  @readers.reserve(gate_count)
}

pub fn Circuit.value(self, wire: Wire<Fact>) -> Bool? {
  match wire {
    :fixed(value, _) => value
    :gate(id) => @gates[id].value
  }
}

pub fn Circuit.decides(self, join: Join, wire: Wire<Fact>) -> Bool { @value(wire) == join.decisive }

pub fn Circuit.is_neutral(self, join: Join, wire: Wire<Fact>) -> Bool {
  @decides(join.dual(), wire)
}

// The input will be `at_end` if the stream ends before it's defined.
pub fn Circuit.input(edit self, at_end: Bool) -> Input {
  @gates.push(Gate { logic: :input(at_end) })
  Input { gate: @gates.size - 1 }
}

pub fn Circuit.pair(
  edit self,
  join: Join,
  take first: Wire<Fact>,
  take second: Wire<Fact>,
) -> Wire<Fact> {
  @build(Formula { role: :pair, join, first, second })
}

pub fn Circuit.link(
  edit self,
  join: Join,
  take first: Wire<Fact>,
  take rest: Wire<Fact>,
) -> Wire<Fact> {
  @build(Formula { role: :link, join, first, second: rest })
}

pub fn Circuit.define(edit self, input: Input, take wire: Wire<Fact>) {
  @connect(input.gate, Formula { role: :link, join: :either, first: fixed(false), second: wire })
}

// Adds a link to a chain that ends at `tail`, and returns the chain's new end. Returns none if the
// link is decisive, since nothing that comes after it can matter.
pub fn Circuit.extend(edit self, tail: Input, join: Join, wire: Wire<Fact>) -> Input? {
  if @is_neutral(join, wire) { return tail }
  if @decides(join, wire) {
    @define(tail, wire)
    return none
  }

  :input(at_end) = @gates[tail.gate].logic else panic("an input is defined only once")
  next = @input(at_end)
  @connect(tail.gate, Formula { role: :link, join, first: wire, second: next.wire() })
  next
}

// Has `next_news` return this gate once it has a value.
pub fn Circuit.watch(edit self, gate: Int) {
  require @value(:gate(gate)) is none

  @gates[gate].is_watched = true
}

// Returns a watched gate that has got its value. Each is returned once, in no particular order.
pub fn Circuit.next_news(edit self) -> Int? { @news.pop() }

// Gives every gate a value, on the assumption that no more events will come.
pub fn Circuit.close(edit self) {
  for gate in 0..@gates.size {
    if @gates[gate].logic is :input(at_end) { @define(Input { gate }, fixed(at_end)) }
  }
}

fn Circuit.build(edit self, take formula: Formula<Fact>) -> Wire<Fact> {
  if @sole_operand(formula) is some(operand) { return operand }
  if formula.first is :fixed(value, first) and formula.second is :fixed(_, second) {
    return :fixed(value, first.joined(second, edit @last_grounds_id))
  }

  id = @input(false).gate
  @connect(id, formula)
  :gate(id)
}

// Returns the operand that has both the formula's value and its grounds, if there is one.
fn Circuit.sole_operand(self, formula: Formula<Fact>) -> Wire<Fact>? {
  if @decides(formula.join, formula.first) { return formula.first }
  if @decides(formula.join, formula.second) { return formula.second }

  is_uncited = formula.role == :link or (formula.first is :fixed(_, grounds) and grounds.is_empty())
  if is_uncited and @is_neutral(formula.join, formula.first) { formula.second } else { none }
}

fn Circuit.connect(edit self, id: Int, take formula: Formula<Fact>) {
  require @gates[id].logic is :input(_)

  @add_reader(formula.first, id)
  @add_reader(formula.second, id)
  @gates[id].logic = :formula(formula)
  @spread_from(id)
}

fn Circuit.add_reader(edit self, wire: Wire<Fact>, reader: Int) {
  :gate(id) = wire else return
  @readers.push(Reader { gate: reader, previous: @gates[id].last_reader })
  @gates[id].last_reader = @readers.size - 1
}

// This keeps its own stack, because a chain can be as long as a window has events.
fn Circuit.spread_from(edit self, start: Int) {
  if not @settle(start) { return }

  var settled: List<Int> = [start]
  while settled.pop() is some(id) {
    var next = @gates[id].last_reader
    while next is some(at) {
      reader = @readers[at]
      if @settle(reader.gate) { settled.push(reader.gate) }
      next = reader.previous
    }
  }
}

// Returns true if the gate had no value, and now has one.
fn Circuit.settle(edit self, id: Int) -> Bool {
  if @gates[id].value is not none { return false }
  :formula(formula) = @gates[id].logic else return false
  value = combine(formula.join, @value(formula.first), @value(formula.second)) else return false
  @gates[id].value = value
  @settled_count += 1
  if @gates[id].is_watched { @news.push(id) }
  true
}

// Kleene's "and" and "or", where none is unknown.
table combine(join: Join, first: Bool?, second: Bool?) -> Bool? {
  :both   | false | _     => false
  :both   | _     | false => false
  :both   | true  | true  => true
  :either | true  | _     => true
  :either | _     | true  => true
  :either | false | false => false
  _       | _     | _     => none
}
