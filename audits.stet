// Reports every breach of a list of named checks, separately for each key. Where a monitor asks
// about a key's first event, an audit opens a case at each event that meets a check's trigger.

pub module

import ./audit/checks { PlannedCheck, Step, has_distinct_names }
import ./audit/docket { Docket, count_named }
import ./engine/casebook { Outcome, Tester }
import ./engine/plan { plan_for }
import ./engine/schedule { Schedule }
import ./monitors { Backdated }
import ./rules { Rule }
import ./verdicts { Sighting, Witness }

part audit/counts, audit/specs

// The rule has to be true at each event that meets the trigger. With no trigger, that's every
// event.
pub data Check<Condition: Owned> { name: Text, trigger: Condition? = none, rule: Rule<Condition> }

// A case that has turned out false. `check` is the check's name.
pub data Breach<Event: Owned, K: Owned> {
  key: K,
  check: Text,
  opened_by: Frozen<Sighting<Event>>,
  witness: Witness<Event>,
}

pub data OpenCase<Event: Owned> { check: Text, opened_by: Frozen<Sighting<Event>> }

// What has become of one check's cases, for all keys, including those that have been forgotten.
pub data Counts {
  opened: Int = 0,
  kept: Int = 0,
  breached: Int = 0,
  dropped: Int = 0,
  open: Int = 0,
}

pub data RepeatedName { name: Text }

RepeatedName is Shown {
  fn text(self) -> Text { "more than one check is named \"{@name}\"" }
}

pub data UnusableLimit { limit: Duration }

UnusableLimit is Shown {
  fn text(self) -> Text { "an idle limit has to be above zero, and {@limit} isn't" }
}

// The limit would clear away events that a check can still look back on. `check` is its name.
// `needed` is the shortest limit that suits it, or none if it has a window with no end.
pub data ShortLimit { limit: Duration, check: Text, needed: Duration? }

ShortLimit is Shown {
  fn text(self) -> Text {
    remedy = if @needed is some(needed) {
      "which needs {needed}"
    } else {
      "whose window needs an end"
    }

    "an idle limit of {@limit} is too short for the check \"{@check}\", {remedy}"
  }
}

pub type Audit<Event: Owned, Condition: Owned + Copy, K: Key + Owned + Copy> {
  checks: List<PlannedCheck<Condition>>,
  tallies: List<Counts>,  // One for each check.
  tester: Tester<Event, Condition>,
  key_of: fn(Event) -> K,
  pub readonly now: Moment?,  // The latest time that was given, if there has been one.
  live: Map<K, Docket<Event>>,
  alarms: Schedule<K>,
  idle_limit: Duration?,
  expiries: Schedule<K>,  // When each key can be cleared.
  next_serial: Int,
}
  claim @tallies.size == @checks.size and has_distinct_names(@checks)
  claim every _, docket in @live { docket.suits(@checks.size) }

  // Every case is accounted for, and those that are counted as open are the ones that keys hold.
  claim every counts in @tallies { counts.is_balanced() }
  claim every i in 0..@tallies.size {
    @tallies[i].open == @live.values().sum(docket => docket.open_count(i))
  }

  // No two keys have the same serial number.
  claim every _, docket in @live { docket.serial < @next_serial }
  claim every key, docket in @live {
    every other, another in @live { key == other or docket.serial != another.serial }
  }

  // `alarms` has each key's alarm, and nothing else. No casebook needs waking before that.
  claim every key: K { @alarms.has_only_at(key, @live.get(key)?.alarm_slot()) }
  claim every _, docket in @live { docket.wakes_by(docket.alarm) }

  // `expiries` has each key's expiry, and nothing else.
  claim every key: K {
    @expiries.has_only_at(key, @live.get(key)?.expiry_slot(@idle_limit))
  }

  claim if @idle_limit is some(limit) { limit > 0s }
  claim every pub method { @idle_limit == old @idle_limit }

  // By the time that a key is idle, its events have left every window that looks back.
  claim if @idle_limit is some(limit) {
    every check in @checks { check.plan.looks_back_at_most(limit) }
  }

// `meets` says whether an event meets a condition. It may be skipped where that can't matter.
pub fn Audit.new(
  checks: [Check<Condition>],
  take meets: fn(Event, Condition) -> Bool,
  take key_of: fn(Event) -> K,
) -> Audit<Event, Condition, K> fails RepeatedName {
  claim succeeds == every i in 0..checks.size {
    every j in 0..i { checks[i].name != checks[j].name }
  }

  claim if succeeds {
    result.live.is_empty() and every counts in result.tallies { counts == Counts {} }
  }

  claim if succeeds { result.idle_limit is none }
  claim if succeeds {
    result.checks.size == checks.size
      and every i, check in checks { identical(result.checks[i].plan, plan_for(check.rule)) }
  }

  var names = Set<Text>()
  for at, check in checks {
    invariant every name: Text {
      names.has(name) == any j in 0..at { checks[j].name == name }
    }

    invariant every i in 0..at {
      every j in 0..i { checks[i].name != checks[j].name }
    }

    if not names.add(check.name) { fail RepeatedName { name: check.name } }
  }

  Audit {
    checks: checks.map(check => {
      PlannedCheck { name: check.name, trigger: check.trigger, plan: plan_for(check.rule) }
    }),
    tallies: List.filled(checks.size, Counts {}),
    tester: Tester { meets },
    key_of,
    now: none,
    live: Map(),
    alarms: Schedule.new(),
    idle_limit: none,
    expiries: Schedule.new(),
    next_serial: 0,
  }
}

// Makes an audit that clears idle keys away. A key is idle once the clock is more than `limit` past
// its latest event. It's cleared as soon as it also has no open case, and its next event starts it
// afresh. If that event comes while a case is still open, that case's check keeps its cases and its
// past. The window of each `once` and `since` has to end within the limit, so that none of them can
// miss a cleared event.
pub fn Audit.with_idle_limit(
  checks: [Check<Condition>],
  take meets: fn(Event, Condition) -> Bool,
  take key_of: fn(Event) -> K,
  limit: Duration,
) -> Audit<Event, Condition, K> fails RepeatedName | UnusableLimit | ShortLimit {
  claim succeeds
    == (limit > 0s and every i in 0..checks.size {
      plan_for(checks[i].rule).looks_back_at_most(limit)
        and every j in 0..i { checks[i].name != checks[j].name }
    })

  claim if succeeds {
    result.live.is_empty() and every counts in result.tallies { counts == Counts {} }
  }

  claim if succeeds { result.idle_limit == limit }

  if limit <= 0s { fail UnusableLimit { limit } }

  audit = Audit.new(checks, meets, key_of)
  for check in audit.checks {
    needed = check.plan.longest_look_back()
    if needed is some(longest) and longest <= limit { continue }
    fail ShortLimit { limit, check: check.name, needed }
  }

  Audit { ..audit, idle_limit: limit }
}

// Returns none if no check has that name.
pub fn Audit.counts(self, name: Str) -> Counts? {
  claim every i, check in @checks { check.name != name or result == @tallies[i] }

  @tallies[try @checks.find_where(check => check.name == name)]
}

// In the order that they started. A key is live from its first event until it's retired, closed or
// cleared.
pub fn Audit.live_keys(self) -> List<K> {
  claim every key: K { result.has(key) == @live.has(key) }

  var keys = @live.keys()
  keys.sort_by_int(key => @live[key].serial)
  keys
}

// In the order of their opening events, and then of the checks. Returns none for a key that isn't
// live.
pub fn Audit.open_cases(self, key: K) -> List<OpenCase<Event>>? {
  claim (result is none) == not @live.has(key)

  (try @live.get(key)).open_cases(@checks)
}

// Advances the clock to `at`, and then gives the event to its key. Returns the new breaches for any
// key, oldest first. Ties go by the order in which keys started, then the order of the opening
// events, and then the order of the checks. Events may share a time.
pub fn Audit.observe(edit self, at: Moment, take event: Event) -> List<Breach<Event, K>>
    fails Backdated {
  claim fails == (old @now is some(now) and at < now)
  claim if succeeds {
    @now == at and @has_counted(result, old self)
  } else {
    identical(self, old self)
  }

  // To every other key, an event is the same as silence until then.
  claim if succeeds { @differs_only_at(@key_of(old event), advanced(old self, at)) }
  claim if succeeds { @has_taken_event(@key_of(old event), at, old self) }
  claim @has_dropped_none(old self)

  var breaches = @advance(at)
  key = @key_of(event)
  position = match @live.get(key) {
    some(docket) if not docket.is_idle(at, @idle_limit) => docket.event_count
    some(_) => {
      @restart(key)
      0
    }
    none => {
      @start(key, at)
      0
    }
  }

  sighting = Frozen.of(Sighting { position, at, event })
  breaches.append(@step(key, :event(sighting)))
  breaches
}

// Says that every event before `to` has been observed. Returns the breaches that follow from the
// deadlines before `to`, in the same order as `observe`. One at exactly `to` can still be met.
// Then it clears away the idle keys that have no open case.
pub fn Audit.advance(edit self, to: Moment) -> List<Breach<Event, K>> fails Backdated {
  claim fails == (old @now is some(now) and to < now)
  claim if succeeds {
    @now == to and @has_counted(result, old self)
  } else {
    identical(self, old self)
  }

  // Every alarm that was due has gone off, and a key that had none is cleared or just as it was.
  claim @differs_only_where_due(to, old self)
  claim if succeeds {
    every key: K { not @is_due(key, to) }
  }

  // Only idle keys are cleared, and no case is lost with one. Any that stays has an open case.
  claim @has_cleared_only_idle(to, old self) and @has_dropped_none(old self)
  claim if succeeds {
    every key, docket in @live { not @is_idle_by(key, to) or docket.has_open_case() }
  }

  if @now is some(now) and to < now { fail Backdated { at: to, now } }

  @now = to
  var breaches = List<Breach<Event, K>>()
  while @alarms.first_due(to) is some((at, key)) {
    invariant @differs_only_where_due(to, old self)
    invariant @has_cleared_only_idle(to, old self) and @has_dropped_none(old self)

    breaches.append(@step(key, :alarm(at)))
  }

  while @expiries.first_due(to) is some((_, key)) {
    invariant @differs_only_where_due(to, old self)
    invariant @has_cleared_only_idle(to, old self) and @has_dropped_none(old self)
    invariant @has_counted(breaches, old self)
    invariant every key: K { not @is_due(key, to) }

    @forget(key)
  }

  breaches
}

// Forgets a key, and returns its open cases unjudged. They count as dropped. Returns none for a key
// that isn't live. Another event for the key would start it afresh.
pub fn Audit.retire(edit self, key: K) -> List<OpenCase<Event>>? {
  claim (result is not none) == (old @live).has(key)
  claim if result is none { identical(self, old self) }
  claim not @live.has(key) and @differs_only_at(key, old self) and @has_counted([], old self)

  cases = try @open_cases(key)
  @forget(key)
  cases
}

// Says that a key has had its last event. It settles the key's open cases, returns the breaches and
// forgets the key. An `eventually` or `until` that's still waiting is false, and an unbroken
// `always` is true. Returns none for a key that isn't live.
pub fn Audit.close(edit self, key: K) -> List<Breach<Event, K>>? {
  claim (result is not none) == (old @live).has(key)
  claim if result is some(breaches) {
    @has_counted(breaches, old self)
  } else {
    identical(self, old self)
  }

  claim not @live.has(key) and @differs_only_at(key, old self)

  if not @live.has(key) { return none }

  breaches = @end(key)
  @forget(key)
  breaches
}

// Says that the whole stream has ended, and settles every open case as `close` would. The keys stay
// live, and ignore further events. If the stream was only cut off, don't call this, since those
// cases really are open.
pub fn Audit.finish(edit self) -> List<Breach<Event, K>> {
  claim @has_counted(result, old self) and @now == old @now
  claim every key: K { @live.has(key) == (old @live).has(key) }
  claim every _, docket in @live { docket.has_ended() }
  claim every key, docket in @live { docket.has_seen_the_same((old @live)[key]) }

  keys = @live_keys()
  var breaches = List<Breach<Event, K>>()
  for at, key in keys {
    invariant every other in keys[..at] { @live[other].has_ended() }

    breaches.append(@end(key))
  }

  breaches
}

fn Audit.end(edit self, key: K) -> List<Breach<Event, K>> {
  @step(key, :end(@now else panic("a live key has had an event")))
}

// Any cases that are still open are dropped.
fn Audit.forget(edit self, key: K) {
  claim not @live.has(key) and @differs_only_at(key, old self) and @has_counted([], old self)
  claim (old @live)[key].has_open_case() or @has_dropped_none(old self)

  docket = @live.swap_remove(key) else panic("only a live key is forgotten")
  @alarms.move(key, docket.alarm_slot(), none)
  @expiries.move(key, docket.expiry_slot(@idle_limit), none)
  docket.drop(edit @tallies)
}

fn Audit.start(edit self, key: K, at: Moment) {
  proved require not @live.has(key)
  claim @live.has(key) and @differs_only_at(key, old self) and @tallies == old @tallies
  claim @live[key].alarm is none and @is_fresh(key)

  docket = Docket<Event>.new(@checks.size, @next_serial, at)
  @expiries.move(key, none, docket.expiry_slot(@idle_limit))
  @live[key] = docket
  @next_serial += 1
}

// Starts afresh an idle key that its open cases have kept live. Each check that has none has to see
// just what it would if the key had been cleared, or one check would affect another.
fn Audit.restart(edit self, key: K) {
  proved require @live.get(key) is some(docket) and docket.has_open_case()
  claim @live.has(key) and @differs_only_at(key, old self) and @tallies == old @tallies
  claim @live[key].alarm == (old @live)[key].alarm and @is_fresh(key)

  edit docket = @live[key]
  alarm = docket.alarm_slot()
  docket.restart(@next_serial)
  @alarms.move(key, alarm, docket.alarm_slot())
  @next_serial += 1
}

// Moves a live key's cases on, and sets its next alarm and its expiry.
fn Audit.step(edit self, key: K, step: Step<Event>) -> List<Breach<Event, K>> {
  // Otherwise a late event could meet a deadline that has elapsed.
  proved require if step is :event(sighting) { not @is_due(key, sighting.at) }

  // Otherwise no casebook would be woken.
  proved require if step is :alarm(at) { @live.get(key)?.alarm == at }

  // An event's position counts the events that its key has had since it last started.
  proved require if step is :event(sighting) {
    @live.get(key) is some(docket) and sighting.position == docket.event_count
  }

  claim @live.has(key) and @differs_only_at(key, old self) and @has_counted(result, old self)
  claim if step is :end(_) { @live[key].has_ended() }
  claim @live[key].has_taken(step, (old @live)[key]) and @has_dropped_none(old self)

  edit docket = @live[key]
  (alarm, expiry) = (docket.alarm_slot(), docket.expiry_slot(@idle_limit))
  breaches = docket.step(key, step, @checks, @tester, edit @tallies)
  @alarms.move(key, alarm, docket.alarm_slot())
  @expiries.move(key, expiry, docket.expiry_slot(@idle_limit))
  breaches
}
