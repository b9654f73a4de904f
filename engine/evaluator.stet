// Works out a rule's value at whichever of one key's events it's asked about. Each value is a wire
// of the circuit, which the evaluator's owner holds for as long as it wants the answer.
import ../verdicts { Evidence, Sighting }
import ./alarms { earlier, is_no_later }
import ./circuit { Circuit, Compaction, Wire, neutral }
import ./future { Future }
import ./grounds { Grounds }
import ./past { Past }
import ./plan { Node, Plan }

// Fewer entries than this hold too little memory to be worth a compaction.
pub const smallest_burst = 32

// About how many gates a window takes, with those that read it.
const gates_for_a_window = 8

pub type Evaluator<Event: Owned> {
  pub circuit: Circuit<Evidence<Event>>,
  futures: List<Future<Event>>,
  pasts: List<Past<Event>>,
  pub readonly most_entries: Int = 0,  // The most that there have been since the last compaction.
  allowance: Int = 0,  // How many gates the compactions that follow bursts may still go through.
}

pub fn Evaluator.new<Event: Owned, C: Owned>(plan: Plan<C>) -> Evaluator<Event> {
  claim result.next_alarm() is none

  Evaluator {
    circuit: Circuit.new(),
    futures: plan.futures.map(operator => Future<Event>.new(operator)),
    pasts: plan.pasts.map(operator => Past<Event>.new(operator)),
  }
}

// Asks the processor to start loading the operators that look back. An audit keeps those for every
// live key and feeds them each event, so they're what's likely to have left the cache. Those that
// look ahead have work to do only while something waits on them.
pub fn Evaluator.prefetch_pasts(self) { @pasts.prefetch(0) }

// Returns a node's value at the event. Every alarm before the event has to be handled first.
pub fn Evaluator.evaluate<Event: Owned, C: Owned>(
  edit self,
  node: Node<C>,
  sighting: Frozen<Sighting<Event>>,
  meets: fn(Event, C) -> Bool,
) -> Wire<Evidence<Event>> {
  match node {
    :test(condition, expected) => {
      grounds = Grounds.citing(Evidence<Event>.event(sighting))
      :fixed(meets(sighting.event, condition) == expected, grounds)
    }
    :joined(join, parts) => {
      var total = neutral<Evidence<Event>>(join)
      for part in parts {
        if @circuit.decides(join, total) {
          @pass_on(part, sighting, meets)
        } else {
          value = @evaluate(part, sighting, meets)
          total = @circuit.pair(join, total, value)
        }
      }

      total
    }
    :future(slot, _, _) => {
      value = @ask_future(slot, sighting)
      @pass_on(node, sighting, meets)
      value
    }
    :past(slot, _, _) => {
      @pass_on(node, sighting, meets)
      @pasts[slot].ask(edit @circuit, sighting)
    }
  }
}

fn Evaluator.ask_future(
  edit self,
  slot: Int,
  sighting: Frozen<Sighting<Event>>,
) -> Wire<Evidence<Event>> {
  edit future = @futures[slot]

  // A circuit that begins with a window gets room for it at once, since regrowing adds up where
  // evaluators are short-lived. Other circuits may never need so much.
  if @circuit.size() == 0 and future.sets_deadline_at_once() {
    @circuit.reserve(gates_for_a_window)
  }

  future.ask(edit @circuit, sighting)
}

// Gives the event to the operators in a node that need it, without opening an obligation for the
// node itself.
pub fn Evaluator.pass_on<Event: Owned, C: Owned>(
  edit self,
  node: Node<C>,
  sighting: Frozen<Sighting<Event>>,
  meets: fn(Event, C) -> Bool,
) {
  match node {
    :test(_, _) => {}
    :joined(_, parts) => for part in parts { @pass_on(part, sighting, meets) }
    :future(slot, goal, hold) => if @futures[slot].is_listening() {
      goal_value = @evaluate(goal, sighting, meets)
      hold_value = @evaluate(hold, sighting, meets)
      @futures[slot].feed(edit @circuit, goal_value, hold_value)
    } else {
      @pass_on(goal, sighting, meets)
      @pass_on(hold, sighting, meets)
    }
    :past(slot, goal, hold) => {
      goal_value = @evaluate(goal, sighting, meets)
      hold_value = @evaluate(hold, sighting, meets)
      @pasts[slot].feed(edit @circuit, sighting.at, goal_value, hold_value)
    }
  }
}

// `wake` has to be called once the clock is past this time.
pub fn Evaluator.next_alarm(self) -> Moment? {
  claim @is_earliest_alarm(result)

  var alarm: Moment? = none
  for at, future in @futures {
    invariant every seen in @futures[..at] { is_no_later(alarm, seen.next_alarm()) }

    alarm = earlier(alarm, future.next_alarm())
  }

  for past in @pasts { alarm = earlier(alarm, past.next_alarm()) }

  alarm
}

// It's the earliest of the operators' alarms, and is none only if none of them has one.
pub spec fn Evaluator.is_earliest_alarm(self, alarm: Moment?) -> Bool {
  (every future in @futures { is_no_later(alarm, future.next_alarm()) })
    and (every past in @pasts { is_no_later(alarm, past.next_alarm()) })
    and (alarm is none
      or (any future in @futures { future.next_alarm() == alarm })
      or (any past in @pasts { past.next_alarm() == alarm }))
}

// Handles everything that's due at `alarm`, one window at a time. After each, it calls `is_done`
// with any deadline that has just elapsed. If that returns true, it stops, and mustn't be used
// again.
pub fn Evaluator.wake(
  edit self,
  alarm: Moment,
  is_done: fn(edit Circuit<Evidence<Event>>, Grounds<Evidence<Event>>) -> Bool,
) {
  for slot in 0..@futures.size {
    while @futures[slot].next_alarm() == alarm {
      deadline = @futures[slot].wake(edit @circuit)
      if is_done(edit @circuit, deadline) { return }
    }
  }

  for edit past in @pasts {
    while past.next_alarm() == alarm { past.wake(edit @circuit) }
  }
}

// Compacts the circuit if that's worth it. `move_held` has to move each wire that the owner holds,
// and `held_count` says how many of those come and go with the stream.
pub fn Evaluator.tidy(edit self, held_count: Int, move_held: fn(edit Compaction<Evidence<Event>>)) {
  entries = held_count + @entry_count()
  @most_entries = max(@most_entries, entries)

  // A burst can leave the windows without giving any gate a value, so the circuit can't tell that
  // it's over. But the gates may be needed for something else, so looking has to be paid for.
  is_burst_over = @most_entries >= max(smallest_burst, 4 * entries)
  if is_burst_over and @circuit.size() <= @allowance + @most_entries {
    @allowance += @most_entries - @circuit.size()
    @compact(held_count, move_held)
  }

  // What one compaction merges, the next frees. That can't wait for an event which may never come.
  while @circuit.is_worth_compacting(entries) {
    @allowance += 2 * @circuit.size()
    @compact(held_count, move_held)
  }
}

// How many events and obligations are waiting in the operators' queues.
pub fn Evaluator.entry_count(self) -> Int {
  @futures.sum(future => future.entry_count()) + @pasts.sum(past => past.entry_count())
}

pub fn Evaluator.compact(
  edit self,
  held_count: Int,
  move_held: fn(edit Compaction<Evidence<Event>>),
) {
  var compaction = Compaction.new(replace(edit @circuit, Circuit.new()))
  move_held(edit compaction)
  for edit future in @futures { future.move(edit compaction) }
  for edit past in @pasts { past.move(edit compaction) }
  @circuit = compaction.finish()
  @most_entries = held_count + @entry_count()
}
