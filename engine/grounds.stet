// The facts that a value rests on. Grounds share their parts, so they're cheap to copy and join.

pub type Grounds<Fact: Owned> { tree: Frozen<Tree<Fact>>? = none }

type Tree<Fact: Owned> =
  | leaf(Fact)
  | fork(id: Int, left: Frozen<Tree<Fact>>, right: Frozen<Tree<Fact>>)

pub fn Grounds.empty() -> Grounds<Fact> { Grounds {} }

pub fn Grounds.citing(take fact: Fact) -> Grounds<Fact> {
  Grounds { tree: Frozen.of(Tree<Fact>.leaf(fact)) }
}

pub fn Grounds.is_empty(self) -> Bool { @tree is none }

// All the grounds that may end up together have to be joined with the same `last_id`.
pub fn Grounds.joined(self, other: Grounds<Fact>, edit last_id: Int) -> Grounds<Fact> {
  left = @tree else return other
  right = other.tree else return self
  last_id += 1
  Grounds { tree: Frozen.of(Tree<Fact>.fork(last_id, left, right)) }
}

// A fact that was joined twice is listed twice. But each fork is read only once, since the number
// of ways to reach it can double with each level of a rule.
pub fn Grounds.facts<Fact: Owned + Copy>(self) -> List<Fact> {
  var facts = List<Fact>(), unread = List<Frozen<Tree<Fact>>>(), seen = Set<Int>()
  if @tree is some(tree) { unread.push(tree) }
  while unread.pop() is some(tree) {
    match tree {
      :leaf(fact) => facts.push(fact)
      :fork(id, left, right) => if seen.add(id) {
        unread.push(right)
        unread.push(left)
      }
    }
  }

  facts
}
