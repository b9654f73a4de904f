// One key's progress through a monitor's rule. An instance is used only until it gives a verdict.
import ../verdicts { Evidence, Sighting, Verdict }
import ./circuit { Wire }
import ./evaluator { Evaluator }
import ./plan { Plan }
import ./witness { witness_for }

pub type Instance<Event: Owned> {
  evaluator: Evaluator<Event>,
  pub readonly event_count: Int,
  root: Wire<Evidence<Event>>?,  // The rule's value at the first event, once there has been one.
}

pub fn Instance.new<Event: Owned, C: Owned>(plan: Plan<C>) -> Instance<Event> {
  claim result.next_alarm() is none

  Instance { evaluator: Evaluator<Event>.new(plan), event_count: 0, root: none }
}

// Every alarm before `at` has to be handled first.
pub fn Instance.observe<Event: Owned, C: Owned>(
  edit self,
  plan: Plan<C>,
  at: Moment,
  take event: Event,
  meets: fn(Event, C) -> Bool,
) -> Verdict<Event> {
  sighting = Frozen.of(Sighting { position: @event_count, at, event })
  @event_count += 1
  if @root is none {
    @root = @evaluator.evaluate(plan.root, sighting, meets)
  } else {
    @evaluator.pass_on(plan.root, sighting, meets)
  }

  if @is_decided() { return @verdict(at, [:event(sighting)]) }
  @tidy()
  :undecided
}

// `wake` has to be called once the clock is past this time.
pub fn Instance.next_alarm(self) -> Moment? {
  claim @evaluator.is_earliest_alarm(result)

  @evaluator.next_alarm()
}

// Handles everything that's due at the next alarm.
pub fn Instance.wake(edit self) -> Verdict<Event> {
  alarm = @next_alarm() else panic("only an instance with an alarm is woken")
  root = @root else panic("an alarm comes after the first event")
  var cause: List<Evidence<Event>>? = none
  @evaluator.wake(alarm, (edit circuit, deadline) => {
    if circuit.value(root) is not none { cause = deadline.facts() }
    cause is not none
  })

  if cause is some(deadline) { return @verdict(alarm, deadline) }
  @tidy()
  :undecided
}

// Gives the verdict for a stream that ends at `now`.
pub fn Instance.close(take self, now: Moment) -> Verdict<Event> {
  claim result is not :undecided

  @evaluator.circuit.close()
  @verdict(now, [:end_of_stream(now)])
}

fn Instance.is_decided(self) -> Bool {
  @root is some(root) and @evaluator.circuit.value(root) is not none
}

// `cause` is what has just happened.
fn Instance.verdict(edit self, now: Moment, cause: [Evidence<Event>]) -> Verdict<Event> {
  root = @root.take() else panic("a verdict comes after the first event")
  is_satisfied = @evaluator.circuit.value(root) else panic("the rule has a value")
  witness = witness_for(edit @evaluator.circuit, root, now, cause)
  if is_satisfied { :satisfied(witness) } else { :violated(witness) }
}

fn Instance.tidy(edit self) {
  edit root = @root else panic("a circuit is tidied only after the first event")
  @evaluator.tidy(0, (edit compaction) => compaction.move(edit root))
}
