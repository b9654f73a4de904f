// The state of one `since` or `once`. Its operands may still be waiting for the future.
//
// A since with a window is true when these three are, and each is cheap to keep up:
// - The hold is true at the events that are too recent for the window.
// - A plain since is true at the last event before those.
// - The goal is true somewhere in the window.
import ../verdicts { Evidence, Sighting }
import ./alarms { earlier }
import ./circuit { Circuit, Compaction, Wire, neutral }
import ./grounds { Grounds }
import ./lookback { Lookback }
import ./plan { Operator }

pub type Past<Event: Owned> {
  operator: Operator,
  recent: Deque<Operands<Event>>,  // The events that are too recent for the window.
  recent_holds: Lookback<Evidence<Event>>,
  plain_since: Wire<Evidence<Event>>,
  goals_in_window: Lookback<Evidence<Event>>,
}

type Operands<Event: Owned> { at: Moment, goal: Wire<Evidence<Event>>, hold: Wire<Evidence<Event>> }

pub fn Past.new(operator: Operator) -> Past<Event> {
  Past {
    operator,
    recent: Deque(),
    recent_holds: Lookback.new(operator.join.dual()),
    plain_since: neutral(operator.join),
    goals_in_window: Lookback.new(operator.join),
  }
}

pub fn Past.feed(
  edit self,
  edit circuit: Circuit<Evidence<Event>>,
  at: Moment,
  goal: Wire<Evidence<Event>>,
  hold: Wire<Evidence<Event>>,
) {
  join = @operator.join
  if circuit.is_neutral(join, goal) and circuit.is_neutral(join.dual(), hold) { return }
  if @operator.window.from == 0s {
    return @enter_window(edit circuit, Operands { at, goal, hold })
  }

  @recent.push_back(Operands { at, goal, hold })
  @recent_holds.push(edit circuit, at, hold)
}

fn Past.enter_window(edit self, edit circuit: Circuit<Evidence<Event>>, operands: Operands<Event>) {
  if @operator.window.to is not none {
    @goals_in_window.push(edit circuit, operands.at, operands.goal)
  }

  if @needs_plain_since() {
    still_held = circuit.link(@operator.join.dual(), operands.hold, @plain_since)
    @plain_since = circuit.link(@operator.join, operands.goal, still_held)
  }
}

// With no hold, a goal in the window is all that it takes.
fn Past.needs_plain_since(self) -> Bool { @operator.has_hold or @operator.window.to is none }

// Returns the operator's value at the event that it was last fed.
pub fn Past.ask(
  self,
  edit circuit: Circuit<Evidence<Event>>,
  start: Frozen<Sighting<Event>>,
) -> Wire<Evidence<Event>> {
  join = @operator.join
  var value = @recent_holds.total(edit circuit)
  if @needs_plain_since() { value = circuit.pair(join.dual(), value, @plain_since) }
  if @operator.window.to is not none {
    reached = @goals_in_window.total(edit circuit)
    value = circuit.pair(join.dual(), value, reached)
  }

  // If no goal is found, the witness shows where the search began.
  circuit.pair(join, :fixed(not join.decisive, Grounds.citing(Evidence<Event>.event(start))), value)
}

// `wake` has to be called once the clock is past this time.
pub fn Past.next_alarm(self) -> Moment? { earlier(@next_entry(), @next_exit()) }

// Moves one event into the window or out of it. That never decides anything.
pub fn Past.wake(edit self, edit circuit: Circuit<Evidence<Event>>) {
  require @next_alarm() is not none

  if @next_exit() == @next_alarm() { return @goals_in_window.drop_oldest(edit circuit) }

  operands = @recent.pop_front() else panic("an alarm is for an exit or an entry")
  if @recent.is_empty() { @recent.shrink_to_fit() }
  if @recent_holds.oldest_time() == operands.at { @recent_holds.drop_oldest(edit circuit) }
  @enter_window(edit circuit, operands)
}

fn Past.next_entry(self) -> Moment? { (try @recent.first()).at + (@operator.window.from - 1us) }

fn Past.next_exit(self) -> Moment? {
  (try @goals_in_window.oldest_time()) + (try @operator.window.to)
}

pub fn Past.entry_count(self) -> Int {
  @recent.size + @recent_holds.entry_count() + @goals_in_window.entry_count()
}

pub fn Past.move(edit self, edit compaction: Compaction<Evidence<Event>>) {
  @recent.shrink_to_fit()
  for i in 0..@recent.size {
    compaction.move(edit @recent[i].goal)
    compaction.move(edit @recent[i].hold)
  }

  @recent_holds.move(edit compaction)
  compaction.move(edit @plain_since)
  @goals_in_window.move(edit compaction)
}
