// A rule in the form that an evaluator runs. Negations are pushed down to the conditions, so every
// temporal operator is an until or a since, or the dual of one, with "and" and "or" swapped.
import ../rules { Rule, Window }
import ./circuit { Join }

// Each slot is a position in the Plan's `futures` or `pasts`, and in an evaluator's matching list.
pub type Node<Condition: Owned> =
  | test(Condition, expected: Bool)
  | joined(Join, List<Node<Condition>>)
  | future(slot: Int, goal: Node<Condition>, hold: Node<Condition>)
  | past(slot: Int, goal: Node<Condition>, hold: Node<Condition>)

// `join` combines the operator's goals, and its dual combines the holds. An operator with no hold,
// such as `eventually`, is given a constant one that it can ignore.
pub data Operator { join: Join, window: Window, has_hold: Bool }

pub data Plan<Condition: Owned> {
  root: Node<Condition>,
  futures: List<Operator>,
  pasts: List<Operator>,
}

pub fn plan_for<C: Owned + Copy>(rule: Rule<C>) -> Plan<C> {
  var planner = Planner {}
  root = planner.node(rule, true)
  Plan { root, futures: planner.futures, pasts: planner.pasts }
}

// Whether the rule has a `once` or a `since`, and so can depend on earlier events.
pub fn Plan.looks_back(self) -> Bool { not @pasts.is_empty() }

// The latest end of any window that looks back, or none if one of them has no end.
pub fn Plan.longest_look_back(self) -> Duration? {
  claim every limit: Duration {
    limit < 0s or @looks_back_at_most(limit) == (result is some(longest) and longest <= limit)
  }

  var longest = 0s
  for past in @pasts { longest = max(longest, try past.window.to) }
  longest
}

pub spec fn Plan.looks_back_at_most(self, limit: Duration) -> Bool {
  every past in @pasts { past.window.to is some(end) and end <= limit }
}

type Planner { futures: List<Operator> = [], pasts: List<Operator> = [] }

// Returns a node that's true when the rule has the expected value.
fn Planner.node<C: Owned + Copy>(edit self, rule: Rule<C>, expected: Bool) -> Node<C> {
  some_join: Join = if expected { :either } else { :both }
  match rule {
    :holds(condition) => :test(condition, expected)
    :negate(inner) => @node(inner, not expected)
    :all_of(parts) => :joined(some_join.dual(), parts.map(part => @node(part, expected)))
    :any_of(parts) => :joined(some_join, parts.map(part => @node(part, expected)))
    :always(inner, window) => @future(some_join.dual(), window, @node(inner, expected), none)
    :eventually(goal, window) => @future(some_join, window, @node(goal, expected), none)
    :until(hold, goal, window) =>
      @future(some_join, window, @node(goal, expected), @node(hold, expected))
    :once(goal, window) => @past(some_join, window, @node(goal, expected), none)
    :since(hold, goal, window) =>
      @past(some_join, window, @node(goal, expected), @node(hold, expected))
  }
}

fn Planner.future<C: Owned>(
  edit self,
  join: Join,
  window: Window,
  take goal: Node<C>,
  take hold: Node<C>?,
) -> Node<C> {
  @futures.push(Operator { join, window, has_hold: hold is not none })
  :future(@futures.size - 1, goal, hold else no_hold(join))
}

fn Planner.past<C: Owned>(
  edit self,
  join: Join,
  window: Window,
  take goal: Node<C>,
  take hold: Node<C>?,
) -> Node<C> {
  @pasts.push(Operator { join, window, has_hold: hold is not none })
  :past(@pasts.size - 1, goal, hold else no_hold(join))
}

fn no_hold<C: Owned>(join: Join) -> Node<C> { :joined(join.dual(), []) }
