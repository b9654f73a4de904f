import random { Rng }

fn fact(value: Bool, name: Char) -> Wire<Char> { :fixed(value, Grounds<Char>.citing(name)) }

fn cited(wire: Wire<Char>) -> List<Char> {
  :fixed(_, grounds) = wire else panic("the wire has no value")
  grounds.facts()
}

test "fixed operands need no gate, and only those that matter are cited" {
  var circuit = Circuit<Char>.new()
  expect cited(circuit.pair(:both, fact(true, 'a'), fact(true, 'b'))) == ['a', 'b']
  expect cited(circuit.pair(:both, fact(true, 'a'), fact(false, 'b'))) == ['b']
  expect cited(circuit.pair(:either, fact(true, 'a'), fact(true, 'b'))) == ['a']
  expect cited(circuit.link(:both, fact(true, 'a'), fact(true, 'b'))) == ['b']
  expect circuit.size() == 0
}

test "a gate has a value as soon as its operands allow" {
  var circuit = Circuit<Char>.new()
  x = circuit.input(false)
  y = circuit.input(false)
  both = circuit.pair(:both, x.wire(), y.wire())
  either = circuit.pair(:either, x.wire(), y.wire())

  circuit.define(y, fixed(true))
  expect circuit.value(both) is none and circuit.value(either) == true
  circuit.define(x, fixed(false))
  expect circuit.value(both) == false and circuit.value(either) == true
  expect circuit.settled_count == circuit.size()  // None was settled twice.
}

test "a value spreads along a very long chain" {
  var circuit = Circuit<Char>.new(), tail = circuit.input(true)
  head = tail.wire<Char>()
  answer = circuit.input(false)
  for _ in 0..100_000 {
    tail = circuit.extend(tail, :both, answer.wire()) else panic("the answer is unknown")
  }

  circuit.define(answer, fixed(true))
  expect circuit.value(head) is none
  circuit.close()
  expect circuit.value(head) == true
}

test "a chain is explained by its earliest decisive link" {
  var circuit = Circuit<Char>.new(), tail = circuit.input(true)
  head = tail.wire<Char>()
  answer = circuit.input(false)
  for name in ['a', 'b'] {
    obligation = circuit.pair(:either, fact(false, name), answer.wire())
    tail = circuit.extend(tail, :both, obligation) else panic("the answer is unknown")
  }

  circuit.define(answer, fact(false, 'z'))
  expect circuit.explain(head) == ['a', 'z']
}

test "wires that share a long chain are each explained, without going through it again" {
  var circuit = Circuit<Char>.new(), tail = circuit.input(true), heads = List<Wire<Char>>()
  answer = circuit.input(false)
  for _ in 0..100_000 {
    heads.push(tail.wire())
    tail = circuit.extend(tail, :both, answer.wire()) else panic("the answer is unknown")
  }

  circuit.define(answer, fact(true, 'a'))
  circuit.define(tail, fact(false, 'z'))
  for head in heads { expect circuit.explain(head) == ['z'] }
}

test "a circuit goes on working once a part of it has been explained" {
  var circuit = Circuit<Char>.new(), later = circuit.input(false)
  sooner = circuit.input(false)
  part = circuit.pair(:both, fact(true, 'a'), sooner.wire())
  var whole = circuit.pair(:both, part, later.wire())
  circuit.define(sooner, fact(true, 'b'))
  expect circuit.explain(part) == ['a', 'b'] and circuit.value(whole) is none

  if each(false, true) {
    var compaction = Compaction<Char>.new(circuit)
    compaction.move(edit whole)
    compaction.move_input(edit later)
    circuit = compaction.finish()
  }

  circuit.define(later, fact(true, 'c'))
  expect circuit.explain(whole) == ['a', 'b', 'c']
}

test "compaction keeps only what's still unknown, and that goes on working" {
  var circuit = Circuit<Char>.new(), tail = circuit.input(true), head = tail.wire<Char>()
  for _ in 0..100_000 {
    answer = circuit.input(false)
    tail = circuit.extend(tail, :both, answer.wire()) else panic("the answer is unknown")
    circuit.define(answer, fact(true, 'a'))
  }

  var compaction = Compaction<Char>.new(circuit)
  compaction.move(edit head)
  compaction.move_input(edit tail)
  circuit = compaction.finish()
  expect circuit.size() == 1 and circuit.value(head) is none

  circuit.define(tail, fact(false, 'b'))
  expect circuit.value(head) == false and circuit.explain(head) == ['b']
}

// Builds a chain that goes three times through the same obligations, with the joins in turn.
// Returns its size after each of two compactions.
fn sizes_of_cycle(obligation_count: Size, joins: [Join]) -> List<Size> {
  var circuit = Circuit<Char>.new(), tail = circuit.input(true), head = tail.wire<Char>()
  obligations = List.filled_by(obligation_count, _ => circuit.input(false))
  for i, obligation in obligations + obligations + obligations {
    join = joins[i % joins.size]
    tail = circuit.extend(tail, join, obligation.wire()) else panic("the answer is unknown")
  }

  List.filled_by(2, _ => {
    var compaction = Compaction<Char>.new(circuit)
    compaction.move(edit head)
    circuit = compaction.finish()
    circuit.size()
  })
}

test "merging leaves one link for each kind of obligation, however many, and copies none" {
  for count in [2, 32, 34, 1000] {
    expect sizes_of_cycle(count, [:both]) == [4 * count + 1, 2 * count + 1]
    expect sizes_of_cycle(count, [:both, :either]) == [4 * count + 1, 2 * count + 1]
  }
}

type Sample { circuit: Circuit<Char>, inputs: List<Input>, wires: List<Wire<Char>> }

// Rules seldom build chains that mix joins and repeat their links, so this builds them directly.
fn random_sample(edit rng: Rng) -> Sample {
  var circuit = Circuit<Char>.new()
  inputs = List.filled_by(4, _ => circuit.input(false))
  var wires = inputs.map(input => input.wire<Char>())
  if rng.chance(0.5) { wires.push(fact(rng.chance(0.5), '!')) }
  branching = [0.0, 0.2, 1.0][rng.below(3)]
  for n in 0..60 {
    // A first operand is an input or a recent gate, and chains grow or branch near their heads.
    first = wires[if rng.chance(0.7) { rng.below(4) } else { wires.size - 1 - rng.below(4) }]
    back = if rng.chance(branching) { rng.below(3) } else { 0 }
    rest = wires[if rng.chance(0.1) { rng.below(4) } else { wires.size - 1 - back }]
    join = Join.all[rng.below(2)]

    // Like an obligation, it may cite where it began. Then it matters which repeat is kept.
    var operand = first
    if rng.chance(0.5) {
      operand = circuit.pair(:either, fact(false, Char(u8('0' + n))), operand)
    }

    // One event may also open several.
    while rng.chance(0.25) {
      operand = circuit.pair(Join.all[rng.below(2)], operand, wires[rng.below(4)])
    }

    wire = if rng.chance(0.9) {
      circuit.link(join, operand, rest)
    } else {
      circuit.pair(join, operand, rest)
    }

    wires.push(wire)
  }

  Sample { circuit, inputs, wires }
}

// Moves the sample's inputs and wires.
fn Sample.begin_compaction(edit self) -> Compaction<Char> {
  var compaction = Compaction<Char>.new(@circuit)
  for edit input in @inputs { compaction.move_input(edit input) }
  for edit wire in @wires { compaction.move(edit wire) }
  compaction
}

test "merging changes no wire's value or grounds, whatever the inputs turn out to be" (seed: Int) {
  var rng = random.new(seed), merged_samples = 0
  for _ in 0..200 {
    // A link that's held from outside is never merged, so most samples hold only some.
    var sample = random_sample(edit rng)
    odds = [0.05, 0.3, 1.0][rng.below(3)]
    sample.wires.retain(_ => rng.chance(odds))

    var merged = copy sample
    merged.circuit = merged.begin_compaction().finish()
    for bits in 0..16 {
      expect outcome_given(bits, merged) == outcome_given(bits, sample)
    }

    if merged.circuit.compacted_size < merged.circuit.size() { merged_samples += 1 }
    if merged_samples == 3 { break }
  }

  expect merged_samples == 3
}

test "an explanation has every fact, and is no longer than the work that led to it" (seed: Int) {
  var rng = random.new(seed), sample = Sample { circuit: Circuit.new(), inputs: [], wires: [] }
  var facts = List<Set<Char>>()  // What each wire rests on.
  for n in 0..40 {
    name = Char(u8('0' + n))
    if n < 2 or rng.chance(0.2) {
      input = sample.circuit.input(true)
      sample.inputs.push(input)
      rest = if rng.chance(0.5) { input.wire<Char>() } else { fixed<Char>(true) }
      sample.wires.push(sample.circuit.pair(:both, fact(true, name), rest))
      facts.push(Set.of([name]))
    } else {
      // Recent wires have most of their grounds in common.
      (first, second) = (n - 1 - rng.below(2), n - 1 - rng.below(2))
      sample.wires.push(sample.circuit.pair(:both, sample.wires[first], sample.wires[second]))
      facts.push(facts[first].union(facts[second]))
    }

    if rng.chance(0.2) { sample.circuit = sample.begin_compaction().finish() }
  }

  sample.circuit.close()
  for n, wire in sample.wires {
    explanation = sample.circuit.explain(wire)
    expect Set.of(explanation) == facts[n]
    expect explanation.size <= n + 1
  }
}

test "wires of one class always have the same value" (seed: Int) {
  var rng = random.new(seed), sample = random_sample(edit rng), moved = copy sample
  merger = moved.begin_compaction().target
  classes = moved.wires.map(wire => merger.class_of(wire))
  for bits in 0..16 {
    for values in outcome_given(bits, sample).values {
      var by_class = Map<Int, Bool?>()
      for i, class in classes {
        if class is some(known) { expect by_class.get_or_insert(known, values[i]) == values[i] }
      }
    }
  }
}

// The wires' values after each input is defined, and what each wire cites in the end.
data Outcome { values: List<List<Bool?>>, grounds: List<List<Char>> }

fn outcome_given(bits: Int, take sample: Sample) -> Outcome {
  var values = List<List<Bool?>>()
  for i, input in sample.inputs {
    sample.circuit.define(input, fact(((bits >> i) & 1) == 1, Char(u8('w' + i))))
    values.push(sample.wires.map(wire => sample.circuit.value(wire)))
  }

  sample.inputs.clear()
  _ = sample.begin_compaction()
  Outcome { values, grounds: sample.wires.map(cited) }
}
