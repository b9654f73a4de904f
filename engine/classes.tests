import random

fn link(join: Join, first: Int, second: Int) -> Term { Term { join, first, second } }

test "a repeat is left out of a chain's class, even if it's the chain's end" {
  var classes = Classes(100)
  (x, y, z) = (class_of_input(0), class_of_input(1), class_of_input(2))
  x_and_z = classes.of(link(:both, x, z))
  y_or_z = classes.of(link(:either, y, z))
  longer = classes.of(link(:either, y, x_and_z))
  expect classes.of_repeat(link(:both, x, longer)) == classes.of(link(:both, x, y_or_z))

  expect classes.of_repeat(link(:both, z, y_or_z)) == z
  expect classes.of_repeat(link(:either, z, y_or_z)) == classes.of(link(:either, z, y))

  // What it has found once, it knows without a search.
  classes.steps_left = 0
  expect classes.of_repeat(link(:both, z, y_or_z)) == z
}

// Bit n of a table is the value when each input i is bit i of n.
const input_tables: [u16] = [0xaaaa, 0xcccc, 0xf0f0, 0xff00]

test "a class has only one truth table, even if the search runs out of steps" (seed: Int) {
  var rng = random.new(seed), classes = Classes(rng.below(600))
  var made = List.filled_by(4, class_of_input), tables = Map<Int, u16>()
  for i, class in made { tables[class] = input_tables[i] }
  for _ in 0..200 {
    first = made[rng.below(if rng.chance(0.8) { 4 } else { made.size })]
    second = made[if rng.chance(0.8) { made.size - 1 } else { rng.below(made.size) }]
    term = link(Join.all[rng.below(2)], first, second)
    class = if rng.chance(0.7) { classes.of_repeat(term) } else { classes.of(term) }
    truths = match term.join {
      :both => tables[first] & tables[second]
      :either => tables[first] | tables[second]
    }

    expect tables.get_or_insert(class, truths) == truths
    made.push(class)
  }
}

test "a search that has no steps left doesn't look for the repeat" {
  var classes = Classes(0)
  (x, y) = (class_of_input(0), class_of_input(1))
  head = link(:both, x, classes.of(link(:either, y, x)))
  expect classes.of_repeat(head) == classes.of(head)
}

test "searches of a long chain make no more terms than they have steps" {
  steps = 5000
  var classes = Classes(steps), chain = class_of_input(1000)
  for n in 0..3000 {
    head = link(Join.all[n % 2], class_of_input(n % 1000), chain)
    chain = if n < 1000 { classes.of(head) } else { classes.of_repeat(head) }
  }

  expect classes.terms.size <= 3000 + steps
}
