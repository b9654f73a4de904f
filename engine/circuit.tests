import random

fn fact(value: Bool, name: Char) -> Wire<Char> { :fixed(value, Grounds<Char>.citing(name)) }

fn cited(wire: Wire<Char>) -> List<Char> {
  :fixed(_, grounds) = wire else panic("the wire has no value")
  grounds.facts()
}

test "fixed operands need no gate, and only those that matter are cited" {
  var circuit = Circuit<Char>.new()
  expect cited(circuit.pair(:both, fact(true, 'a'), fact(true, 'b'))) == ['a', 'b']
  expect cited(circuit.pair(:both, fact(true, 'a'), fact(false, 'b'))) == ['b']
  expect cited(circuit.pair(:either, fact(true, 'a'), fact(true, 'b'))) == ['a']
  expect cited(circuit.link(:both, fact(true, 'a'), fact(true, 'b'))) == ['b']
  expect circuit.size() == 0
}

test "a gate has a value as soon as its operands allow" {
  var circuit = Circuit<Char>.new()
  x = circuit.input(false)
  y = circuit.input(false)
  both = circuit.pair(:both, x.wire(), y.wire())
  either = circuit.pair(:either, x.wire(), y.wire())

  circuit.define(y, fixed(true))
  expect circuit.value(both) is none and circuit.value(either) == true
  circuit.define(x, fixed(false))
  expect circuit.value(both) == false and circuit.value(either) == true
}

test "a value spreads along a very long chain" {
  var circuit = Circuit<Char>.new(), tail = circuit.input(true)
  head = tail.wire<Char>()
  answer = circuit.input(false)
  for _ in 0..100_000 {
    tail = circuit.extend(tail, :both, answer.wire()) else panic("the answer is unknown")
  }

  circuit.define(answer, fixed(true))
  expect circuit.value(head) is none
  circuit.close()
  expect circuit.value(head) == true
}

test "a chain is explained by its earliest decisive link" {
  var circuit = Circuit<Char>.new(), tail = circuit.input(true)
  head = tail.wire<Char>()
  answer = circuit.input(false)
  for name in ['a', 'b'] {
    obligation = circuit.pair(:either, fact(false, name), answer.wire())
    tail = circuit.extend(tail, :both, obligation) else panic("the answer is unknown")
  }

  circuit.define(answer, fact(false, 'z'))
  expect circuit.explain(head) == ['a', 'z']
}

test "compaction keeps only what's still unknown, and that goes on working" {
  var circuit = Circuit<Char>.new(), tail = circuit.input(true), head = tail.wire<Char>()
  for _ in 0..100_000 {
    answer = circuit.input(false)
    tail = circuit.extend(tail, :both, answer.wire()) else panic("the answer is unknown")
    circuit.define(answer, fact(true, 'a'))
  }

  var compaction = Compaction<Char>.new(circuit)
  compaction.move(edit head)
  compaction.move_input(edit tail)
  circuit = compaction.finish()
  expect circuit.size() == 1 and circuit.value(head) is none

  circuit.define(tail, fact(false, 'b'))
  expect circuit.value(head) == false and circuit.explain(head) == ['b']
}

// Compacts a chain that goes three times through the same obligations.
fn compacted_cycle(obligation_count: Size) -> Circuit<Char> {
  var circuit = Circuit<Char>.new(), tail = circuit.input(true), head = tail.wire<Char>()
  obligations = List.filled_by(obligation_count, _ => circuit.input(false))
  for obligation in obligations + obligations + obligations {
    tail = circuit.extend(tail, :both, obligation.wire()) else panic("the answer is unknown")
  }

  var compaction = Compaction<Char>.new(circuit)
  compaction.move(edit head)
  compaction.finish()
}

test "merging a long chain doesn't make a quadratic number of copies" {
  for count in [most_links_to_copy, most_links_to_copy + 2, 1000] {
    expect compacted_cycle(count).size() <= 4 * count * most_links_to_copy
  }
}

// Rules seldom build chains that mix joins and repeat their links, so this builds them directly.
test "merging changes no wire's value or grounds, whatever the inputs turn out to be" (seed: Int) {
  var rng = random.new(seed), circuit = Circuit<Char>.new()
  inputs = List.filled_by(4, _ => circuit.input(false))
  var wires = inputs.map(input => input.wire<Char>())
  for n in 0..60 {
    // A first operand is an input or a recent gate, and chains grow or branch near their heads.
    first = wires[if rng.chance(0.7) { rng.below(4) } else { wires.size - 1 - rng.below(4) }]
    rest = wires[if rng.chance(0.1) { rng.below(4) } else { wires.size - 1 - rng.below(3) }]
    join = Join.all[rng.below(2)]

    // Like an obligation, it may cite where it began. Then it matters which repeat is kept.
    operand = if rng.chance(0.5) {
      circuit.pair(:either, fact(false, Char(u8('0' + n))), first)
    } else {
      first
    }

    wire = if rng.chance(0.9) {
      circuit.link(join, operand, rest)
    } else {
      circuit.pair(join, operand, rest)
    }

    wires.push(wire)
  }

  var compaction = Compaction<Char>.new(circuit)
  var moved_inputs = copy inputs
  var moved_wires = copy wires
  for edit input in moved_inputs { compaction.move_input(edit input) }
  for edit wire in moved_wires { compaction.move(edit wire) }
  merged = compaction.finish()
  for bits in 0..16 {
    expect outcome_given(bits, merged, moved_inputs, moved_wires)
      == outcome_given(bits, circuit, inputs, wires)
  }
}

// The wires' values after each input is defined, and what each wire cites in the end.
data Outcome { values: List<Bool?>, grounds: List<List<Char>> }

fn outcome_given(
  bits: Int,
  take circuit: Circuit<Char>,
  inputs: [Input],
  wires: [Wire<Char>],
) -> Outcome {
  var values = List<Bool?>()
  for i, input in inputs {
    circuit.define(input, fact(((bits >> i) & 1) == 1, Char(u8('w' + i))))
    for wire in wires { values.push(circuit.value(wire)) }
  }

  var compaction = Compaction<Char>.new(circuit), settled = copy wires
  for edit wire in settled { compaction.move(edit wire) }
  Outcome { values, grounds: settled.map(cited) }
}
