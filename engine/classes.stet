// Sorts gates into classes. Gates of one class always have the same value, though they may cite
// different grounds. The reverse needn't hold, since a missed match only costs memory.
import ./circuit { Join }

// A formula's class is its position in `terms`, and an input's is negative.
pub type Classes {
  terms: Set<Term> = Set(),
  found_repeats: Map<Term, Int> = Map(),  // What `of_repeat` has worked out.
  steps_left: Int,
}

// A formula whose operands are classes.
pub data Term { join: Join, first: Int, second: Int }

// `most_steps` limits how many links `of_repeat` may search through, in all of its calls together.
pub fn Classes.new(most_steps: Int) -> Classes { Classes { steps_left: most_steps } }

pub fn class_of_input(gate: Int) -> Int { -1 - gate }

pub fn Classes.of(edit self, term: Term) -> Int {
  if term.first == term.second { return term.first }
  if @terms.add(term) { @terms.size - 1 } else { @terms.position(term) else never }
}

// Returns the class of a link whose join and first operand come again further down its chain. It's
// the class of that chain without the repeat.
pub fn Classes.of_repeat(edit self, head: Term) -> Int {
  if @found_repeats.get(head) is some(class) { return class }

  var kept: List<Term> = [head], rest = head.second
  loop {
    // If the repeat is the chain's end, it's neutral, and so decides any links of the other join.
    if rest == head.first {
      while kept.last()?.join != head.join { _ = kept.pop() }
      rest = (kept.pop() else panic("the head is still kept")).first
      break
    }

    if rest < 0 or @steps_left == 0 { return @of(head) }
    @steps_left -= 1
    link = @terms.key_at(rest)
    rest = link.second
    if link.join == head.join and link.first == head.first { break }
    kept.push(link)
  }

  for link in reverse kept { rest = @of(Term { ..link, second: rest }) }
  @found_repeats[head] = rest
  rest
}
