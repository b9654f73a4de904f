// Reports every breach of a list of named checks, separately for each key. Where a monitor asks
// about a key's first event, an audit opens a case at each event that meets a check's trigger.

pub module

import sorted { SortedMap }

import ./engine/casebook { Casebook, Outcome }
import ./engine/future { earlier }
import ./engine/plan { Plan, plan_for }
import ./monitors { Backdated }
import ./rules { Rule }
import ./verdicts { Sighting, Witness }

// The rule has to be true at each event that meets the trigger. With no trigger, that's every
// event.
pub data Check<Condition: Owned> { name: Text, trigger: Condition? = none, rule: Rule<Condition> }

// A case that has turned out false. `check` is the check's name.
pub data Breach<Event: Owned, K: Owned> {
  key: K,
  check: Text,
  opened_by: Frozen<Sighting<Event>>,
  witness: Witness<Event>,
}

pub data OpenCase<Event: Owned> { check: Text, opened_by: Frozen<Sighting<Event>> }

// What has become of one check's cases, for all keys, including those that have been forgotten.
pub data Counts {
  opened: Int = 0,
  kept: Int = 0,
  breached: Int = 0,
  dropped: Int = 0,
  open: Int = 0,
}

pub data RepeatedName { name: Text }

RepeatedName is Shown {
  fn text(self) -> Text { "more than one check is named \"{@name}\"" }
}

pub type Audit<Event: Owned, Condition: Owned + Copy, K: Key + Owned + Copy> {
  checks: List<PlannedCheck<Condition>>,
  tallies: List<Counts>,  // One for each check.
  meets: fn(Event, Condition) -> Bool,
  key_of: fn(Event) -> K,
  pub readonly now: Moment?,  // The latest time that was given, if there has been one.
  live: Map<K, Docket<Event>>,
  alarms: SortedMap<(Moment, Int), K>,  // At most one for each key, by time and serial number.
  next_serial: Int,
}

type PlannedCheck<Condition: Owned> { name: Text, trigger: Condition?, plan: Plan<Condition> }

// One key's cases. Each check has its own casebook, so that no check can affect another.
type Docket<Event: Owned> {
  casebooks: List<Casebook<Event>>,  // A key that has ended has none, and so ignores events.
  serial: Int,                       // Serial numbers count the keys as they start.
  event_count: Int = 0,
  alarm: Moment? = none,  // The key's time in the audit's `alarms`.
}

// `meets` says whether an event meets a condition. It may be skipped where that can't matter.
pub fn Audit.new(
  checks: [Check<Condition>],
  take meets: fn(Event, Condition) -> Bool,
  take key_of: fn(Event) -> K,
) -> Audit<Event, Condition, K> fails RepeatedName {
  var names = Set<Text>()
  for check in checks {
    if not names.add(check.name) { fail RepeatedName { name: check.name } }
  }

  Audit {
    checks: checks.map(check => {
      PlannedCheck { name: check.name, trigger: check.trigger, plan: plan_for(check.rule) }
    }),
    tallies: List.filled(checks.size, Counts {}),
    meets,
    key_of,
    now: none,
    live: Map(),
    alarms: SortedMap.new(),
    next_serial: 0,
  }
}

// Returns none if no check has that name.
pub fn Audit.counts(self, name: Str) -> Counts? {
  @tallies[try @checks.find_where(check => check.name == name)]
}

// In the order that they started. A key is live from its first event until it's retired or closed.
pub fn Audit.live_keys(self) -> List<K> {
  var keys = @live.keys()
  keys.sort_by_int(key => @live[key].serial)
  keys
}

// By position, and then in the order of the checks. Returns none for a key that isn't live.
pub fn Audit.open_cases(self, key: K) -> List<OpenCase<Event>>? {
  var cases = List<OpenCase<Event>>()
  for i, casebook in (try @live.get(key)).casebooks {
    for opened_by in casebook.opening_events() {
      cases.push(OpenCase { check: @checks[i].name, opened_by })
    }
  }

  cases.sort_by_int(case => case.opened_by.position)
  cases
}

// Advances the clock to `at`, and then gives the event to its key. Returns the new breaches for any
// key, oldest first. Ties go by the order in which keys started, then the opening event's position,
// and then the order of the checks. Events may share a time.
pub fn Audit.observe(edit self, at: Moment, take event: Event) -> List<Breach<Event, K>>
    fails Backdated {
  var breaches = @advance(at)
  key = @key_of(event)
  if not @live.has(key) { @start(key) }
  sighting = Frozen.of(Sighting { position: @live[key].event_count, at, event })
  breaches.append(@step(key, :event(sighting)))
  breaches
}

// Says that every event before `to` has been observed. Returns the breaches that follow from the
// deadlines before `to`, in the same order as `observe`. One at exactly `to` can still be met.
pub fn Audit.advance(edit self, to: Moment) -> List<Breach<Event, K>> fails Backdated {
  if @now is some(now) and to < now { fail Backdated { at: to, now } }

  @now = to
  var breaches = List<Breach<Event, K>>()
  while @alarms.first() is some(alarm) and alarm.key.0 < to {
    key = copy alarm.value
    breaches.append(@step(key, :alarm))
  }

  breaches
}

// Forgets a key, and returns its open cases unjudged. They count as dropped. Returns none for a key
// that isn't live. Another event for the key would start it afresh.
pub fn Audit.retire(edit self, key: K) -> List<OpenCase<Event>>? {
  cases = try @open_cases(key)
  @forget(key)
  cases
}

// Says that a key has had its last event. It settles the key's open cases, returns the breaches and
// forgets the key. An `eventually` or `until` that's still waiting is false, and an unbroken
// `always` is true. Returns none for a key that isn't live.
pub fn Audit.close(edit self, key: K) -> List<Breach<Event, K>>? {
  if not @live.has(key) { return none }

  breaches = @end(key)
  @forget(key)
  breaches
}

// Says that the whole stream has ended, and settles every open case as `close` would. The keys stay
// live, and ignore further events. If the stream was only cut off, don't call this, since those
// cases really are open.
pub fn Audit.finish(edit self) -> List<Breach<Event, K>> {
  var breaches = List<Breach<Event, K>>()
  for key in @live_keys() { breaches.append(@end(key)) }
  breaches
}

fn Audit.end(edit self, key: K) -> List<Breach<Event, K>> {
  @step(key, :end(@now else panic("a live key has had an event")))
}

// Any cases that are still open are dropped.
fn Audit.forget(edit self, key: K) {
  docket = @live.swap_remove(key) else panic("only a live key is forgotten")
  if docket.alarm is some(at) { _ = @alarms.remove((at, docket.serial)) }
  for i, casebook in docket.casebooks { @tallies[i].drop(casebook.open_count()) }
}

fn Audit.start(edit self, key: K) {
  casebooks = @checks.map(check => Casebook<Event>.new(check.plan))
  @live[key] = Docket { casebooks, serial: @next_serial }
  @next_serial += 1
}

type Step<Event: Owned> = alarm | event(Frozen<Sighting<Event>>) | end(Moment)

// Moves a live key's cases on, and sets its next alarm.
fn Audit.step(edit self, key: K, step: Step<Event>) -> List<Breach<Event, K>> {
  edit docket = @live[key]
  previous = copy docket.alarm
  breaches = docket.step(key, step, @checks, @meets, edit @tallies)
  if docket.alarm != previous {
    if previous is some(at) { _ = @alarms.remove((at, docket.serial)) }
    if docket.alarm is some(at) { _ = @alarms.put((at, docket.serial), key) }
  }

  breaches
}

// The breaches all have the same date, so they're returned in the order of ties.
fn Docket.step<Event: Owned, C: Owned, K: Owned + Copy>(
  edit self,
  key: K,
  step: Step<Event>,
  checks: [PlannedCheck<C>],
  meets: fn(Event, C) -> Bool,
  edit tallies: List<Counts>,
) -> List<Breach<Event, K>> {
  var breaches = List<Breach<Event, K>>()
  for i in 0..@casebooks.size {
    edit casebook = @casebooks[i]
    check = checks[i]
    outcome = match step {
      :alarm => if casebook.next_alarm() == @alarm { casebook.wake() } else { Outcome<Event> {} }
      :event(sighting) => {
        opens_case = if check.trigger is some(trigger) {
          meets(sighting.event, trigger)
        } else {
          true
        }

        casebook.observe(check.plan, sighting, opens_case, meets)
      }
      :end(now) => casebook.close(now)
    }

    tallies[i].add(outcome)
    for case in take outcome.breached {
      breaches.push(Breach {
        key,
        check: check.name,
        opened_by: case.opened_by,
        witness: case.witness,
      })
    }
  }

  if step is :event(_) { @event_count += 1 }
  if step is :end(_) { @casebooks = [] }
  @alarm = @next_alarm()
  breaches.sort_by_int(breach => breach.opened_by.position)
  breaches
}

fn Docket.next_alarm(self) -> Moment? {
  var alarm: Moment? = none
  for casebook in @casebooks { alarm = earlier(alarm, casebook.next_alarm()) }
  alarm
}

fn Counts.add<Event: Owned>(edit self, outcome: Outcome<Event>) {
  @opened += outcome.opened
  @kept += outcome.kept
  @breached += outcome.breached.size
  @open += outcome.opened - outcome.kept - outcome.breached.size
}

fn Counts.drop(edit self, count: Size) {
  @dropped += count
  @open -= count
}
