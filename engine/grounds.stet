// The facts that a value rests on. Grounds share their parts, so they're cheap to copy and join.

pub type Grounds<Fact: Owned> { tree: Frozen<Tree<Fact>>? = none }

type Tree<Fact: Owned> = leaf(Fact) | fork(Frozen<Tree<Fact>>, Frozen<Tree<Fact>>)

pub fn Grounds.empty() -> Grounds<Fact> { Grounds {} }

pub fn Grounds.citing(take fact: Fact) -> Grounds<Fact> {
  Grounds { tree: Frozen.of(Tree<Fact>.leaf(fact)) }
}

pub fn Grounds.is_empty(self) -> Bool { @tree is none }

pub fn Grounds.joined(self, other: Grounds<Fact>) -> Grounds<Fact> {
  left = @tree else return other
  right = other.tree else return self
  Grounds { tree: Frozen.of(Tree<Fact>.fork(left, right)) }
}

// A fact that was joined twice is listed twice.
pub fn Grounds.facts<Fact: Owned + Copy>(self) -> List<Fact> {
  var facts = List<Fact>(), unread = List<Frozen<Tree<Fact>>>()
  if @tree is some(tree) { unread.push(tree) }
  while unread.pop() is some(tree) {
    match tree {
      :leaf(fact) => facts.push(fact)
      :fork(left, right) => {
        unread.push(right)
        unread.push(left)
      }
    }
  }

  facts
}
