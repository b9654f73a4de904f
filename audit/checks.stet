// A check in the form that an audit runs.
import ../engine/casebook { Casebook, Outcome, Tester }
import ../engine/plan { Plan }
import ../verdicts { Sighting }

pub data PlannedCheck<Condition: Owned> { name: Text, trigger: Condition?, plan: Plan<Condition> }

// What can happen to a key: the clock passes its alarm, it has an event, or its stream ends.
pub type Step<Event: Owned> = alarm(Moment) | event(Frozen<Sighting<Event>>) | end(Moment)

// Moves this check's cases for one key on by a step.
pub fn PlannedCheck.run<Condition: Owned, Event: Owned>(
  self,
  edit casebook: Casebook<Event>,
  step: Step<Event>,
  tester: Tester<Event, Condition>,
) -> Outcome<Event> {
  match step {
    :alarm(at) => if casebook.next_alarm() == at { casebook.wake() } else { Outcome {} }
    :event(sighting) =>
      casebook.observe(@plan, sighting, @is_triggered_by(sighting.event, tester), tester)
    :end(now) => casebook.close(now)
  }
}

fn PlannedCheck.is_triggered_by<Condition: Owned, Event: Owned>(
  self,
  event: Event,
  tester: Tester<Event, Condition>,
) -> Bool {
  if @trigger is some(trigger) { tester.meets(event, trigger) } else { true }
}

pub spec fn has_distinct_names<C: Owned>(checks: [PlannedCheck<C>]) -> Bool {
  every i in 0..checks.size {
    every j in 0..i { checks[i].name != checks[j].name }
  }
}
