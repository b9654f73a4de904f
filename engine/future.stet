// The state of one `until`, `eventually` or `always`, for all the events that it's asked about.
//
// An until with a window is true when these three are, and each is cheap to keep up:
// - The hold is true until the window opens.
// - From there, a plain until is true, with no deadline.
// - The goal is true somewhere in the window.
import ../verdicts { Evidence, Sighting }
import ./alarms { earlier }
import ./circuit { Circuit, Compaction, Input, Wire, neutral }
import ./grounds { Grounds }
import ./lookahead { Lookahead }
import ./plan { Operator }

pub type Future<Event: Owned> {
  operator: Operator,
  delayed: Deque<Delayed<Event>>,
  holds_before_window: Lookahead<Evidence<Event>>,
  plain_tail: Input?,
  goals_in_window: Lookahead<Evidence<Event>>,
}

// An obligation whose window opens once the clock is past `waits_through`.
type Delayed<Event: Owned> { waits_through: Moment, start: Frozen<Sighting<Event>>, value: Input }

pub fn Future.new(operator: Operator) -> Future<Event> {
  Future {
    operator,
    delayed: Deque(),
    holds_before_window: Lookahead.new(operator.join.dual()),
    plain_tail: none,
    goals_in_window: Lookahead.new(operator.join),
  }
}

// Returns the operator's value at an event, which has to be fed to it next.
pub fn Future.ask(
  edit self,
  edit circuit: Circuit<Evidence<Event>>,
  start: Frozen<Sighting<Event>>,
) -> Wire<Evidence<Event>> {
  join = @operator.join
  value = if @operator.window.from == 0s {
    @open_window(edit circuit, start)
  } else {
    @delay(edit circuit, start)
  }

  // If the goal is never reached, the witness shows where the obligation began.
  circuit.pair(join, :fixed(not join.decisive, Grounds.citing(Evidence<Event>.event(start))), value)
}

// Whether `ask` opens a window that has a deadline, with no delay.
pub fn Future.sets_deadline_at_once(self) -> Bool {
  @operator.window.from == 0s and @operator.window.to is not none
}

fn Future.delay(
  edit self,
  edit circuit: Circuit<Evidence<Event>>,
  start: Frozen<Sighting<Event>>,
) -> Wire<Evidence<Event>> {
  // A sum is clamped at the last Moment. The clock can't pass that, so this stays exact.
  waits_through = start.at + (@operator.window.from - 1us)
  value = circuit.input(not @operator.join.decisive)
  @delayed.push_back(Delayed { waits_through, start, value })
  if not @operator.has_hold { return value.wire() }

  held = @holds_before_window.open(edit circuit, waits_through, Grounds.empty())
  circuit.pair(@operator.join.dual(), held, value.wire())
}

fn Future.open_window(
  edit self,
  edit circuit: Circuit<Evidence<Event>>,
  start: Frozen<Sighting<Event>>,
) -> Wire<Evidence<Event>> {
  limit = @operator.window.to else return @plain_until(edit circuit)
  deadline = start.at + limit
  grounds = Grounds.citing(Evidence<Event>.deadline(deadline, start))
  reached = @goals_in_window.open(edit circuit, deadline, grounds)
  if not @operator.has_hold { return reached }

  plain = @plain_until(edit circuit)
  circuit.pair(@operator.join.dual(), plain, reached)
}

fn Future.plain_until(edit self, edit circuit: Circuit<Evidence<Event>>) -> Wire<Evidence<Event>> {
  tail = @plain_tail else circuit.input(not @operator.join.decisive)
  @plain_tail = tail
  tail.wire()
}

// Whether any obligation depends on the next event.
pub fn Future.is_listening(self) -> Bool {
  @plain_tail is not none
    or @holds_before_window.next_deadline() is not none
    or @goals_in_window.next_deadline() is not none
}

pub fn Future.feed(
  edit self,
  edit circuit: Circuit<Evidence<Event>>,
  goal: Wire<Evidence<Event>>,
  hold: Wire<Evidence<Event>>,
) {
  @holds_before_window.feed(edit circuit, hold)
  @goals_in_window.feed(edit circuit, goal)
  if @plain_tail is some(tail) { @plain_tail = circuit.extend(tail, @operator.join, goal) }
  if @plain_tail is some(tail) {
    @plain_tail = circuit.extend(tail, @operator.join.dual(), hold)
  }
}

// `wake` has to be called once the clock is past this time.
pub fn Future.next_alarm(self) -> Moment? {
  earlier(@delayed.first()?.waits_through, @goals_in_window.next_deadline())
}

// Handles the next alarm. If that was for a deadline, it returns it.
pub fn Future.wake(edit self, edit circuit: Circuit<Evidence<Event>>) -> Grounds<Evidence<Event>> {
  require @next_alarm() is not none

  if @goals_in_window.next_deadline() == @next_alarm() {
    return @goals_in_window.close_oldest(edit circuit)
  }

  delayed = @delayed.pop_front() else panic("an alarm is for a deadline or a delay")
  if @holds_before_window.next_deadline() == delayed.waits_through {
    _ = @holds_before_window.close_oldest(edit circuit)
  }

  value = @open_window(edit circuit, delayed.start)
  circuit.define(delayed.value, value)
  Grounds.empty()
}

pub fn Future.entry_count(self) -> Int {
  @delayed.size + @holds_before_window.entry_count() + @goals_in_window.entry_count()
}

pub fn Future.move(edit self, edit compaction: Compaction<Evidence<Event>>) {
  @delayed.shrink_to_fit()
  for i in 0..@delayed.size { compaction.move_input(edit @delayed[i].value) }
  @holds_before_window.move(edit compaction)
  if edit @plain_tail is some(tail) { compaction.move_input(edit tail) }
  @goals_in_window.move(edit compaction)
}
