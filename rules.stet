// Rules are plain data, over conditions of the user's own type. A rule is true or false at one of a
// key's events. A monitor asks about the key's first event, and an audit about each event that
// meets a check's trigger.

pub module

// How far in time an operator looks from the event where it starts. Both ends are included, and a
// window with no `to` has no end.
pub data Window { from: Duration = 0s, to: Duration? = none }
  where from >= 0s and from <= (to else from)

pub fn within(limit: Duration) -> Window {
  require limit >= 0s

  Window { to: limit }
}

pub fn between(from: Duration, to: Duration) -> Window {
  require 0s <= from <= to

  Window { from, to }
}

pub fn at_least(delay: Duration) -> Window {
  require delay >= 0s

  Window { from: delay }
}

// The functions below build these cases, and say what each one means.
pub type Rule<Condition: Owned> =
  | holds(Condition)
  | negate(Rule<Condition>)
  | all_of(List<Rule<Condition>>)
  | any_of(List<Rule<Condition>>)
  | always(Rule<Condition>, Window)
  | eventually(Rule<Condition>, Window)
  | until(hold: Rule<Condition>, goal: Rule<Condition>, window: Window)
  | once(Rule<Condition>, Window)
  | since(hold: Rule<Condition>, goal: Rule<Condition>, window: Window)

// This event meets the condition.
pub fn holds<C: Owned>(take condition: C) -> Rule<C> { :holds(condition) }

pub fn negate<C: Owned>(take rule: Rule<C>) -> Rule<C> { :negate(rule) }

// With no rules, this is true.
pub fn all_of<C: Owned>(take rules: List<Rule<C>>) -> Rule<C> { :all_of(rules) }

// With no rules, this is false.
pub fn any_of<C: Owned>(take rules: List<Rule<C>>) -> Rule<C> { :any_of(rules) }

pub fn Rule.implies(take self, take consequence: Rule<Condition>) -> Rule<Condition> {
  :any_of([:negate(self), consequence])
}

// The rule is true at every event in the window, from this one on.
pub fn always<C: Owned>(take rule: Rule<C>, window: Window = Window {}) -> Rule<C> {
  :always(rule, window)
}

// The rule is true at some event in the window, which is this one or a later one.
pub fn eventually<C: Owned>(take rule: Rule<C>, window: Window = Window {}) -> Rule<C> {
  :eventually(rule, window)
}

// The goal is true at some event in the window, which is this one or a later one. The hold is true
// at every event from this one up to that one, but needn't be true at that one.
pub fn until<C: Owned>(
  take hold: Rule<C>,
  take goal: Rule<C>,
  window: Window = Window {},
) -> Rule<C> {
  :until(hold, goal, window)
}

// The rule was true at some event in the window, which is this one or an earlier one.
pub fn once<C: Owned>(take rule: Rule<C>, window: Window = Window {}) -> Rule<C> {
  :once(rule, window)
}

// The goal was true at some event in the window, which is this one or an earlier one. The hold has
// been true at every event after that one, up to and including this one.
pub fn since<C: Owned>(
  take hold: Rule<C>,
  take goal: Rule<C>,
  window: Window = Window {},
) -> Rule<C> {
  :since(hold, goal, window)
}
