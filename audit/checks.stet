// A check in the form that an audit runs.
import ../engine/plan { Plan }

pub data PlannedCheck<Condition: Owned> { name: Text, trigger: Condition?, plan: Plan<Condition> }

pub spec fn has_distinct_names<C: Owned>(checks: [PlannedCheck<C>]) -> Bool {
  every i in 0..checks.size {
    every j in 0..i { checks[i].name != checks[j].name }
  }
}
