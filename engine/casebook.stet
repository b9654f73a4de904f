// One key's open cases for one of an audit's checks.
//
// The cases share an evaluator, and each watches one gate of its circuit. So a case costs nothing
// while it waits. The evaluator may go on holding a settled case's windows and events.
import ../verdicts { Evidence, Sighting, Witness }
import ./circuit { Circuit, Compaction, Wire }
import ./evaluator { Evaluator }
import ./grounds { Grounds }
import ./plan { Plan }
import ./witness { witness_for }

// Unless the rule looks back, a case depends on no earlier event, so the casebook is empty whenever
// none is open. An audit has one for each check and live key, so an empty one is just one word.
pub type Casebook<Event: Owned> { contents: Box<Contents<Event>>? }
  claim if @contents is some(contents) { contents.open.size > 0 or contents.looks_back }

type Contents<Event: Owned> {
  evaluator: Evaluator<Event>,
  open: OpenCases<Event>,
  looks_back: Bool,
}
  claim every method { @looks_back == old @looks_back }

// Each case's opening event, by the gate that it watches.
type OpenCases<Event: Owned> = Map<Int, Frozen<Sighting<Event>>>

// Holds the user's function that tests conditions. As a bare parameter it could be any closure, and
// every type's claims would then be proved only for the closures that this package passes.
pub data Tester<Event: Owned, Condition: Owned> { meets: fn(Event, Condition) -> Bool }

// What became of the cases in one call. The breached ones are in no particular order.
pub data Outcome<Event: Owned> {
  opened: Size = 0,
  kept: Size = 0,
  breached: List<Breached<Event>> = [],
}

pub data Breached<Event: Owned> { opened_by: Frozen<Sighting<Event>>, witness: Witness<Event> }

pub spec fn Outcome.net_opened(self) -> Int { @opened - @kept - @breached.size }

pub fn Casebook.new() -> Casebook<Event> {
  claim result.open_count() == 0 and result.next_alarm() is none

  Casebook { contents: none }
}

pub fn Casebook.open_count(self) -> Size { @contents?.open.size else 0 }

// They're in no particular order.
pub fn Casebook.opening_events(self) -> List<Frozen<Sighting<Event>>> {
  @contents?.open.values() else []
}

// Asks the processor to start loading what the next call will read.
pub fn Casebook.prefetch(self) {
  if @contents is some(contents) { contents.evaluator.prefetch_pasts() }
}

// Every alarm before the event has to be handled first.
pub fn Casebook.observe<Event: Owned, C: Owned>(
  edit self,
  plan: Plan<C>,
  sighting: Frozen<Sighting<Event>>,
  opens_case: Bool,
  tester: Tester<Event, C>,
) -> Outcome<Event> {
  claim result.opened == if opens_case { 1 } else { 0 }
  claim @open_count() == (old self).open_count() + result.net_opened()

  if not opens_case and not @follows_events(plan) { return Outcome {} }

  var contents = @contents.take() else Box.of(Contents<Event>.new(plan))
  outcome = contents.observe(plan, sighting, opens_case, tester)
  @keep_if_needed(contents)
  outcome
}

// `wake` has to be called once the clock is past this time.
pub fn Casebook.next_alarm(self) -> Moment? {
  claim if @contents is some(contents) {
    contents.evaluator.is_earliest_alarm(result)
  } else {
    result is none
  }

  (try @contents).evaluator.next_alarm()
}

// Handles everything that's due at the next alarm.
pub fn Casebook.wake(edit self) -> Outcome<Event> {
  claim result.opened == 0 and @open_count() == (old self).open_count() + result.net_opened()

  alarm = @next_alarm() else panic("only a casebook with an alarm is woken")
  var contents = @contents.take() else panic("an empty casebook has no alarm")
  outcome = contents.wake(alarm)
  @keep_if_needed(contents)
  outcome
}

// Settles every case, for a stream that ends at `now`, and leaves the casebook empty.
pub fn Casebook.close(edit self, now: Moment) -> Outcome<Event> {
  claim result.opened == 0 and @open_count() == (old self).open_count() + result.net_opened()
  claim @open_count() == 0

  var contents = @contents.take() else return Outcome {}
  contents.close(now)
}

// Whether an event matters even if it opens no case.
fn Casebook.follows_events<Event: Owned, C: Owned>(self, plan: Plan<C>) -> Bool {
  @contents is not none or plan.looks_back()
}

// Puts back the contents that a call took out, or else leaves the casebook empty.
fn Casebook.keep_if_needed(edit self, take contents: Box<Contents<Event>>) {
  if contents.open.is_empty() and not contents.looks_back { return }

  contents.tidy()
  @contents = contents
}

fn Contents.new<Event: Owned, C: Owned>(plan: Plan<C>) -> Contents<Event> {
  claim result.looks_back == plan.looks_back()

  Contents { evaluator: Evaluator<Event>.new(plan), open: Map(), looks_back: plan.looks_back() }
}

fn Contents.observe<Event: Owned, C: Owned>(
  edit self,
  plan: Plan<C>,
  sighting: Frozen<Sighting<Event>>,
  opens_case: Bool,
  tester: Tester<Event, C>,
) -> Outcome<Event> {
  var outcome = Outcome<Event> {}
  cause = Evidence<Event>.event(sighting)
  if opens_case {
    value = @evaluator.evaluate(plan.root, sighting, tester.meets)
    @open_case(edit outcome, sighting, value, cause)
  } else {
    @evaluator.pass_on(plan.root, sighting, tester.meets)
  }

  if not @open.is_empty() {
    outcome.collect(edit @evaluator.circuit, edit @open, sighting.at, [cause])
  }

  outcome
}

// `value` is the rule's value at the opening event. If that's known, the case is judged at once.
fn Contents.open_case(
  edit self,
  edit outcome: Outcome<Event>,
  opened_by: Frozen<Sighting<Event>>,
  take value: Wire<Evidence<Event>>,
  cause: Evidence<Event>,
) {
  outcome.opened += 1

  // This makes a breach cite its opening event, and gives an open case a gate of its own.
  edit circuit = @evaluator.circuit
  wire = circuit.pair(:either, :fixed(false, Grounds.citing(cause)), value)
  if wire is :gate(gate) and circuit.value(wire) is none {
    circuit.watch(gate)
    add_case(edit @open, gate, opened_by)
  } else {
    outcome.judge(edit circuit, wire, opened_by, opened_by.at, [cause])
  }
}

// Cases are judged after each window closes, or they would cite other cases' deadlines.
fn Contents.wake(edit self, alarm: Moment) -> Outcome<Event> {
  var outcome = Outcome<Event> {}
  @evaluator.wake(alarm, (edit circuit, deadline) => {
    outcome.collect(edit circuit, edit @open, alarm, deadline.facts())
    false
  })

  outcome
}

fn Contents.close(edit self, now: Moment) -> Outcome<Event> {
  var outcome = Outcome<Event> {}
  @evaluator.circuit.close()
  outcome.collect(edit @evaluator.circuit, edit @open, now, [:end_of_stream(now)])
  if not @open.is_empty() { panic("the end of the stream gives every gate a value") }
  outcome
}

fn Contents.tidy(edit self) {
  claim @open.size == (old @open).size

  @evaluator.tidy(@open.size, (edit compaction) => move_cases(edit @open, edit compaction))
}

// Judges the cases whose gates have just got a value. `cause` is what has just happened.
fn Outcome.collect(
  edit self,
  edit circuit: Circuit<Evidence<Event>>,
  edit open: OpenCases<Event>,
  now: Moment,
  cause: [Evidence<Event>],
) {
  claim @opened == old @opened
  claim open.size - @net_opened() == (old open).size - (old self).net_opened()

  while circuit.next_news() is some(gate) {
    opened_by = open.swap_remove(gate) else panic("only an open case's gate is watched")
    @judge(edit circuit, :gate(gate), opened_by, now, cause)
  }
}

fn Outcome.judge(
  edit self,
  edit circuit: Circuit<Evidence<Event>>,
  wire: Wire<Evidence<Event>>,
  opened_by: Frozen<Sighting<Event>>,
  now: Moment,
  cause: [Evidence<Event>],
) {
  claim @opened == old @opened and @net_opened() == (old self).net_opened() - 1

  is_kept = circuit.value(wire) else panic("a case is judged once it has a value")
  if is_kept {
    @kept += 1
  } else {
    @breached.push(Breached { opened_by, witness: witness_for(edit circuit, wire, now, cause) })
  }
}

fn add_case<Event: Owned>(
  edit open: OpenCases<Event>,
  gate: Int,
  take opened_by: Frozen<Sighting<Event>>,
) {
  if open.put(gate, opened_by) is not none { panic("each case has a gate of its own") }
}

// The gates get new numbers. A new table also gives back the room that settled cases took.
fn move_cases<Event: Owned>(
  edit open: OpenCases<Event>,
  edit compaction: Compaction<Evidence<Event>>,
) {
  claim open.size == (old open).size

  cases = replace(edit open, Map()).into_list()
  open.reserve(cases.size)
  for (gate, opened_by) in cases {
    add_case(edit open, compaction.move_watched(gate), opened_by)
  }
}
