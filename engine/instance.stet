// One key's progress through a rule. An instance is used only until it gives a verdict.
import ../verdicts { Evidence, Sighting, Verdict, Witness }
import ./circuit { Circuit, Compaction, Wire, neutral }
import ./future { Future, earlier }
import ./grounds { Grounds }
import ./past { Past }
import ./plan { Node, Plan }

// Fewer entries than this hold too little memory to be worth a compaction.
const smallest_burst = 32

pub type Instance<Event: Owned> {
  circuit: Circuit<Evidence<Event>>,
  futures: List<Future<Event>>,
  pasts: List<Past<Event>>,
  pub readonly event_count: Int,
  root: Wire<Evidence<Event>>?,  // The rule's value at the first event, once there has been one.
  most_entries: Int = 0,  // The highest `entry_count` since the last compaction.
  allowance: Int = 0,  // How many gates the compactions that follow bursts may still go through.
}

pub fn Instance.new<Event: Owned, C: Owned>(plan: Plan<C>) -> Instance<Event> {
  claim result.next_alarm() is none

  Instance {
    circuit: Circuit.new(),
    futures: plan.futures.map(operator => Future<Event>.new(operator)),
    pasts: plan.pasts.map(operator => Past<Event>.new(operator)),
    event_count: 0,
    root: none,
  }
}

// Every alarm before `at` has to be handled first.
pub fn Instance.observe<Event: Owned, C: Owned>(
  edit self,
  plan: Plan<C>,
  at: Moment,
  take event: Event,
  meets: fn(Event, C) -> Bool,
) -> Verdict<Event> {
  sighting = Frozen.of(Sighting { position: @event_count, at, event })
  @event_count += 1
  if @root is none {
    @root = @evaluate(plan.root, sighting, meets)
  } else {
    @pass_on(plan.root, sighting, meets)
  }

  if @is_decided() { return @verdict(at, [:event(sighting)]) }
  @tidy()
  :undecided
}

// Returns a node's value at the event.
fn Instance.evaluate<Event: Owned, C: Owned>(
  edit self,
  node: Node<C>,
  sighting: Frozen<Sighting<Event>>,
  meets: fn(Event, C) -> Bool,
) -> Wire<Evidence<Event>> {
  match node {
    :test(condition, expected) => {
      grounds = Grounds.citing(Evidence<Event>.event(sighting))
      :fixed(meets(sighting.event, condition) == expected, grounds)
    }
    :joined(join, parts) => {
      var total = neutral<Evidence<Event>>(join)
      for part in parts {
        if @circuit.decides(join, total) {
          @pass_on(part, sighting, meets)
        } else {
          value = @evaluate(part, sighting, meets)
          total = @circuit.pair(join, total, value)
        }
      }

      total
    }
    :future(slot, _, _) => {
      value = @futures[slot].ask(edit @circuit, sighting)
      @pass_on(node, sighting, meets)
      value
    }
    :past(slot, _, _) => {
      @pass_on(node, sighting, meets)
      @pasts[slot].ask(edit @circuit, sighting)
    }
  }
}

// Gives the event to the operators in a node that need it, without opening an obligation for the
// node itself.
fn Instance.pass_on<Event: Owned, C: Owned>(
  edit self,
  node: Node<C>,
  sighting: Frozen<Sighting<Event>>,
  meets: fn(Event, C) -> Bool,
) {
  match node {
    :test(_, _) => {}
    :joined(_, parts) => for part in parts { @pass_on(part, sighting, meets) }
    :future(slot, goal, hold) => if @futures[slot].is_listening() {
      goal_value = @evaluate(goal, sighting, meets)
      hold_value = @evaluate(hold, sighting, meets)
      @futures[slot].feed(edit @circuit, goal_value, hold_value)
    } else {
      @pass_on(goal, sighting, meets)
      @pass_on(hold, sighting, meets)
    }
    :past(slot, goal, hold) => {
      goal_value = @evaluate(goal, sighting, meets)
      hold_value = @evaluate(hold, sighting, meets)
      @pasts[slot].feed(edit @circuit, sighting.at, goal_value, hold_value)
    }
  }
}

// `wake` has to be called once the clock is past this time.
pub fn Instance.next_alarm(self) -> Moment? {
  // It's the earliest of the operators' alarms.
  claim every future in @futures { is_no_later(result, future.next_alarm()) }
  claim every past in @pasts { is_no_later(result, past.next_alarm()) }
  claim result is none
    or (any future in @futures { future.next_alarm() == result })
    or (any past in @pasts { past.next_alarm() == result })

  var alarm: Moment? = none
  for at, future in @futures {
    invariant every seen in @futures[..at] { is_no_later(alarm, seen.next_alarm()) }

    alarm = earlier(alarm, future.next_alarm())
  }

  for at, past in @pasts {
    invariant every seen in @pasts[..at] { is_no_later(alarm, seen.next_alarm()) }

    alarm = earlier(alarm, past.next_alarm())
  }

  alarm
}

// No alarm at all counts as the latest.
spec fn is_no_later(alarm: Moment?, other: Moment?) -> Bool {
  if other is some(limit) { alarm is some(at) and at <= limit } else { true }
}

// Handles everything that's due at the next alarm.
pub fn Instance.wake(edit self) -> Verdict<Event> {
  alarm = @next_alarm() else panic("only an instance with an alarm is woken")
  for slot in 0..@futures.size {
    while @futures[slot].next_alarm() == alarm {
      deadline = @futures[slot].wake(edit @circuit)
      if @is_decided() { return @verdict(alarm, deadline.facts()) }
    }
  }

  for edit past in @pasts {
    while past.next_alarm() == alarm { past.wake(edit @circuit) }
  }

  @tidy()
  :undecided
}

// Gives the verdict for a stream that ends at `now`.
pub fn Instance.close(take self, now: Moment) -> Verdict<Event> {
  claim result is not :undecided

  @circuit.close()
  @verdict(now, [:end_of_stream(now)])
}

fn Instance.is_decided(self) -> Bool { @root is some(root) and @circuit.value(root) is not none }

// `cause` is what has just happened.
fn Instance.verdict(edit self, now: Moment, cause: [Evidence<Event>]) -> Verdict<Event> {
  root = @root.take() else panic("a verdict comes after the first event")
  is_satisfied = @circuit.value(root) else panic("the rule has a value")
  var evidence = @circuit.explain(root)

  // A window that the end of the stream cuts short never reaches its deadline.
  if cause is [:end_of_stream(_)] {
    evidence.retain(item => item is not :deadline(_, _) or item.at() < now)
  }

  evidence.extend(cause)
  evidence.sort_by(order_of)
  evidence.dedup_by(order_of)
  witness = Witness { decided_at: now, evidence }
  if is_satisfied { :satisfied(witness) } else { :violated(witness) }
}

// A deadline comes after the events at its own time, since those are inside its window.
fn order_of<Event: Owned>(item: Evidence<Event>) -> (Moment, Int, Int) {
  match item {
    :event(sighting) => (sighting.at, 0, sighting.position)
    :deadline(at, opened_by) => (at, 1, opened_by.position)
    :end_of_stream(at) => (at, 2, 0)
  }
}

fn Instance.tidy(edit self) {
  entries = @entry_count()
  @most_entries = max(@most_entries, entries)

  // A burst can leave the windows without giving any gate a value, so the circuit can't tell that
  // it's over. But the gates may be needed for something else, so looking has to be paid for.
  is_burst_over = @most_entries >= max(smallest_burst, 4 * entries)
  if is_burst_over and @circuit.size() <= @allowance + @most_entries {
    @allowance += @most_entries - @circuit.size()
    @compact()
  }

  // What one compaction merges, the next frees. That can't wait for an event which may never come.
  while @circuit.is_worth_compacting(entries) {
    @allowance += 2 * @circuit.size()
    @compact()
  }
}

// How many events and obligations are waiting in the operators' queues.
fn Instance.entry_count(self) -> Int {
  @futures.sum(future => future.entry_count()) + @pasts.sum(past => past.entry_count())
}

fn Instance.compact(edit self) {
  var compaction = Compaction.new(replace(edit @circuit, Circuit.new()))
  if edit @root is some(root) { compaction.move(edit root) }
  for edit future in @futures { future.move(edit compaction) }
  for edit past in @pasts { past.move(edit compaction) }
  @circuit = compaction.finish()
  @most_entries = @entry_count()
}
