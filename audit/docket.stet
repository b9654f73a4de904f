// What an audit keeps for one live key.
import ../audits { Breach, Counts, OpenCase }
import ../engine/alarms { earlier, is_no_later }
import ../engine/casebook { Breached, Casebook, Tester }
import ../engine/schedule { Slot }
import ../verdicts { Sighting }
import ./checks { PlannedCheck, Step, has_distinct_names }

pub type Docket<Event: Owned> {
  stage: Stage<Event>,
  pub readonly serial: Int,  // Serial numbers count the keys as they start.
  pub readonly latest_event_at: Moment,
  pub readonly event_count: Int = 0,
  pub readonly alarm: Moment? = none,  // The earliest of its casebooks' alarms.
}

// Each check has its own casebook, so that no check can affect another. A key that has ended opens
// no more cases, though its events still keep it from being idle.
type Stage<Event: Owned> = running(List<Casebook<Event>>) | ended

pub fn Docket.new(check_count: Size, serial: Int, at: Moment) -> Docket<Event> {
  casebooks = List.filled_by(check_count, _ => Casebook<Event>.new())
  Docket { stage: :running(casebooks), serial, latest_event_at: at }
}

fn Docket.casebooks(self) -> [Casebook<Event>] {
  match @stage {
    :running(casebooks) => casebooks
    :ended => []
  }
}

// In the order of their opening events, and then of the checks.
pub fn Docket.open_cases<Event: Owned, C: Owned>(
  self,
  checks: [PlannedCheck<C>],
) -> List<OpenCase<Event>> {
  var cases = List<OpenCase<Event>>()
  for i, casebook in @casebooks() {
    for opened_by in casebook.opening_events() {
      cases.push(OpenCase { check: checks[i].name, opened_by })
    }
  }

  cases.sort_by(case => opening_order(case.opened_by))
  cases
}

// Starts the key afresh. Only the checks that have an open case carry on.
pub fn Docket.restart(edit self, serial: Int) {
  proved require @wakes_by(@alarm)
  claim @serial == serial and @event_count == 0 and @alarm == old @alarm and @wakes_by(@alarm)
  claim @casebooks().size == (old self).casebooks().size and @has_ended() == (old self).has_ended()
  claim every i, casebook in @casebooks() {
    if (old self).open_count(i) > 0 {
      identical(casebook, (old self).casebooks()[i])
    } else {
      casebook.open_count() == 0
    }
  }

  @serial = serial
  @event_count = 0
  :running(casebooks) = edit @stage else return
  for edit casebook in casebooks {
    if casebook.open_count() == 0 { casebook = Casebook<Event>.new() }
  }
}

// Moves the key's cases on, adds what became of them to `tallies`, and returns the breaches.
pub fn Docket.step<Event: Owned, C: Owned, K: Owned + Copy>(
  edit self,
  key: K,
  step: Step<Event>,
  checks: [PlannedCheck<C>],
  tester: Tester<Event, C>,
  edit tallies: List<Counts>,
) -> List<Breach<Event, K>> {
  proved require tallies.size == checks.size and @suits(checks.size)
  proved require has_distinct_names(checks)
  claim tallies.size == checks.size and @has_taken(step, old self) and @wakes_by(@alarm)
  claim every i in 0..checks.size { tallies[i].dropped == (old tallies)[i].dropped }
  claim @suits(checks.size) and @has_ended() == (step is :end(_) or (old self).has_ended())
  claim every i in 0..checks.size {
    tallies[i].follows((old tallies)[i], @open_count(i) - (old self).open_count(i))
      and tallies[i].breached == (old tallies)[i].breached + count_named(result, checks[i].name)
  }

  if step is :event(sighting) {
    @event_count += 1
    @latest_event_at = sighting.at
  }

  :running(casebooks) = edit @stage else return []
  breaches = run_checks(edit casebooks, key, step, checks, tester, edit tallies)
  if step is :end(_) { @stage = :ended }
  @alarm = @next_alarm()
  breaches
}

// The breaches all have the same date, so they're returned in the order of ties.
fn run_checks<Event: Owned, C: Owned, K: Owned + Copy>(
  edit casebooks: List<Casebook<Event>>,
  key: K,
  step: Step<Event>,
  checks: [PlannedCheck<C>],
  tester: Tester<Event, C>,
  edit tallies: List<Counts>,
) -> List<Breach<Event, K>> {
  proved require casebooks.size == checks.size and tallies.size == checks.size
  proved require has_distinct_names(checks)

  // Otherwise a key that's out of the cache would wait for each check's memory in turn.
  for casebook in casebooks { casebook.prefetch() }

  var breaches = List<Breach<Event, K>>()
  for i, check in checks {
    invariant every j in 0..checks.size {
      tallies[j].follows(
        (old tallies)[j],
        casebooks[j].open_count() - (old casebooks)[j].open_count(),
      ) and tallies[j].breached == (old tallies)[j].breached + count_named(breaches, checks[j].name)
    }

    invariant if step is :end(_) {
      every j in 0..i { casebooks[j].open_count() == 0 }
    }

    outcome = check.run(edit casebooks[i], step, tester)
    tallies[i].add(outcome)
    if not outcome.breached.is_empty() { breaches.append(named(key, check.name, outcome.breached)) }
  }

  if breaches.size > 1 { breaches.sort_by(breach => opening_order(breach.opened_by)) }
  breaches
}

// Counts the open cases as dropped.
pub fn Docket.drop(self, edit tallies: List<Counts>) {
  proved require @suits(tallies.size)
  claim tallies.size == (old tallies).size
  claim every i in 0..tallies.size {
    tallies[i].follows((old tallies)[i], -@open_count(i))
      and tallies[i].breached == (old tallies)[i].breached
  }

  for i, casebook in @casebooks() { tallies[i].drop(casebook.open_count()) }
}

fn named<Event: Owned, K: Owned + Copy>(
  key: K,
  check: Text,
  cases: [Breached<Event>],
) -> List<Breach<Event, K>> {
  claim every name: Text {
    count_named(result, name) == if name == check { cases.size } else { 0 }
  }

  cases.map(case => Breach { key, check, opened_by: case.opened_by, witness: case.witness })
}

// Positions alone won't do, since a case can stay open while its key starts afresh.
fn opening_order<Event: Owned>(sighting: Sighting<Event>) -> (Moment, Int) {
  (sighting.at, sighting.position)
}

fn Docket.next_alarm(self) -> Moment? {
  claim @wakes_by(result)

  var alarm: Moment? = none
  for casebook in @casebooks() { alarm = earlier(alarm, casebook.next_alarm()) }
  alarm
}

pub fn Docket.alarm_slot(self) -> Slot? {
  claim if @alarm is some(at) { result == (at, @serial) } else { result is none }

  (try @alarm, @serial)
}

pub fn Docket.is_idle(self, now: Moment, idle_limit: Duration?) -> Bool {
  idle_limit is some(limit) and now - @latest_event_at > limit
}

// The key is cleared once the clock is past this time. It has none while a case is open, since
// dropping that case could lose a breach, and closing it could report one that isn't.
pub fn Docket.expiry_slot(self, idle_limit: Duration?) -> Slot? {
  claim if result is some((_, serial)) { serial == @serial }

  limit = try idle_limit
  if @casebooks().any(casebook => casebook.open_count() > 0) { return none }

  // A sum is clamped at the last Moment. The clock can't pass that, so this stays exact.
  (@latest_event_at + limit, @serial)
}

pub spec fn Docket.has_ended(self) -> Bool { @stage is :ended }

// It has one casebook for each check, unless it has ended.
pub spec fn Docket.suits(self, check_count: Int) -> Bool {
  @has_ended() or @casebooks().size == check_count
}

pub spec fn Docket.open_count(self, check: Int) -> Int {
  if @casebooks().get(check) is some(casebook) { casebook.open_count() } else { 0 }
}

pub spec fn Docket.has_open_case(self) -> Bool {
  any casebook in @casebooks() { casebook.open_count() > 0 }
}

// The key hasn't had an event since `earlier`, or started afresh.
pub spec fn Docket.has_seen_the_same(self, earlier: Docket<Event>) -> Bool {
  @serial == earlier.serial
    and @event_count == earlier.event_count
    and @latest_event_at == earlier.latest_event_at
}

pub spec fn Docket.has_taken(self, step: Step<Event>, earlier: Docket<Event>) -> Bool {
  if step is :event(sighting) {
    @serial == earlier.serial
      and @event_count == earlier.event_count + 1
      and @latest_event_at == sighting.at
  } else {
    @has_seen_the_same(earlier)
  }
}

pub spec fn Docket.wakes_by(self, alarm: Moment?) -> Bool {
  every casebook in @casebooks() { is_no_later(alarm, casebook.next_alarm()) }
}

pub spec fn count_named<Event: Owned, K: Owned>(breaches: [Breach<Event, K>], name: Text) -> Int {
  breaches.count(breach => breach.check == name)
}
