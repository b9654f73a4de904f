fn fact(value: Bool, name: Char) -> Wire<Char> { :fixed(value, Grounds<Char>.citing(name)) }

fn cited(wire: Wire<Char>) -> List<Char> {
  :fixed(_, grounds) = wire else panic("the wire has no value")
  grounds.facts()
}

test "fixed operands need no gate, and only those that matter are cited" {
  var circuit = Circuit<Char>.new()
  expect cited(circuit.pair(:both, fact(true, 'a'), fact(true, 'b'))) == ['a', 'b']
  expect cited(circuit.pair(:both, fact(true, 'a'), fact(false, 'b'))) == ['b']
  expect cited(circuit.pair(:either, fact(true, 'a'), fact(true, 'b'))) == ['a']
  expect cited(circuit.link(:both, fact(true, 'a'), fact(true, 'b'))) == ['b']
  expect circuit.size() == 0
}

test "a gate has a value as soon as its operands allow" {
  var circuit = Circuit<Char>.new()
  x = circuit.input(false)
  y = circuit.input(false)
  both = circuit.pair(:both, x.wire(), y.wire())
  either = circuit.pair(:either, x.wire(), y.wire())

  circuit.define(y, fixed(true))
  expect circuit.value(both) is none and circuit.value(either) == true
  circuit.define(x, fixed(false))
  expect circuit.value(both) == false and circuit.value(either) == true
}

test "a value spreads along a very long chain" {
  var circuit = Circuit<Char>.new(), tail = circuit.input(true)
  head = tail.wire<Char>()
  answer = circuit.input(false)
  for _ in 0..100_000 {
    tail = circuit.extend(tail, :both, answer.wire()) else panic("the answer is unknown")
  }

  circuit.define(answer, fixed(true))
  expect circuit.value(head) is none
  circuit.close()
  expect circuit.value(head) == true
}

test "a chain is explained by its earliest decisive link" {
  var circuit = Circuit<Char>.new(), tail = circuit.input(true)
  head = tail.wire<Char>()
  answer = circuit.input(false)
  for name in ['a', 'b'] {
    obligation = circuit.pair(:either, fact(false, name), answer.wire())
    tail = circuit.extend(tail, :both, obligation) else panic("the answer is unknown")
  }

  circuit.define(answer, fact(false, 'z'))
  expect circuit.explain(head) == ['a', 'z']
}

test "compaction keeps only what's still unknown, and that goes on working" {
  var circuit = Circuit<Char>.new(), tail = circuit.input(true), head = tail.wire<Char>()
  for _ in 0..100_000 {
    answer = circuit.input(false)
    tail = circuit.extend(tail, :both, answer.wire()) else panic("the answer is unknown")
    circuit.define(answer, fact(true, 'a'))
  }

  var compaction = Compaction<Char>.new(circuit)
  compaction.move(edit head)
  compaction.move_input(edit tail)
  circuit = compaction.finish()
  expect circuit.size() == 1 and circuit.value(head) is none

  circuit.define(tail, fact(false, 'b'))
  expect circuit.value(head) == false and circuit.explain(head) == ['b']
}

// Compacts a chain that goes three times through the same obligations.
fn compacted_cycle(obligation_count: Size) -> Circuit<Char> {
  var circuit = Circuit<Char>.new(), tail = circuit.input(true), head = tail.wire<Char>()
  obligations = List.filled_by(obligation_count, _ => circuit.input(false))
  for obligation in obligations + obligations + obligations {
    tail = circuit.extend(tail, :both, obligation.wire()) else panic("the answer is unknown")
  }

  var compaction = Compaction<Char>.new(circuit)
  compaction.move(edit head)
  compaction.finish()
}

test "merging a long chain doesn't make a quadratic number of copies" {
  for count in [most_links_to_copy, most_links_to_copy + 2, 1000] {
    expect compacted_cycle(count).size() <= 4 * count * most_links_to_copy
  }
}
