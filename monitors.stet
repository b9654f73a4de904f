// Checks a timed rule over a stream of events, separately for each key. Build the rule with the
// module `rules`. The answers' types are in `verdicts`.

pub module

import ./engine/instance { Instance }
import ./engine/plan { Plan, plan_for }
import ./engine/schedule { Schedule, Slot }
import ./rules { Rule }
import ./verdicts { Decided, Verdict }

pub type Monitor<Event: Owned, Condition: Owned + Copy, K: Key + Owned + Copy> {
  plan: Plan<Condition>,
  meets: fn(Event, Condition) -> Bool,
  key_of: fn(Event) -> K,
  pub readonly now: Moment?,  // The latest time that was given, if there has been one.
  live: Map<K, State<Event>>,
  alarms: Schedule<K>,
  next_serial: Int,
}
  claim @now is not none or @live.is_empty()

  // No two keys have the same serial number.
  claim every _, state in @live {
    if state is :watching(watch) { watch.serial < @next_serial }
  }
  claim every key: K {
    every other: K {
      if @live.get(key) is some(:watching(watch)) and @live.get(other) is some(:watching(another)) {
        key == other or watch.serial != another.serial
      }
    }
  }

  // `alarms` has the alarm that each undecided key's instance is waiting for, and nothing else.
  claim every _, state in @live {
    if state is :watching(watch) { watch.alarm == watch.instance.next_alarm() }
  }

  claim every key: K { @alarms.has_only_at(key, @live.get(key)?.alarm_slot()) }

type State<Event: Owned> = watching(Watch<Event>) | decided(Decided<Event>)

// Serial numbers count the keys as they start. `alarm` is the key's time in the monitor's `alarms`.
type Watch<Event: Owned> { instance: Instance<Event>, serial: Int, alarm: Moment? }

// A verdict that has just been reached.
pub data Report<Event: Owned, K: Owned> { key: K, verdict: Decided<Event> }

pub data Backdated { at: Moment, now: Moment }

Backdated is Shown {
  fn text(self) -> Text { "{@at} is before the monitor's clock, which is at {@now}" }
}

// `meets` says whether an event meets a condition. It may be skipped where that can't matter.
pub fn Monitor.new(
  rule: Rule<Condition>,
  take meets: fn(Event, Condition) -> Bool,
  take key_of: fn(Event) -> K,
) -> Monitor<Event, Condition, K> {
  claim result.now is none and every key: K { result.verdict(key) is none }

  Monitor {
    plan: plan_for(rule),
    meets,
    key_of,
    now: none,
    live: Map(),
    alarms: Schedule.new(),
    next_serial: 0,
  }
}

// Returns none for a key that isn't live.
pub fn Monitor.verdict(self, key: K) -> Verdict<Event>? {
  match try @live.get(key) {
    :watching(_) => :undecided
    :decided(verdict) => verdict
  }
}

// A key is live from its first event until it's retired or closed, even once it has a verdict.
pub fn Monitor.live_keys(self) -> List<K> {
  claim every key: K { result.has(key) == (@verdict(key) is not none) }

  @live.keys()
}

// Advances the clock to `at`, and then gives the event to its key. Returns the verdicts that were
// reached for any key, oldest first. Events may share a time.
pub fn Monitor.observe(edit self, at: Moment, take event: Event) -> List<Report<Event, K>>
    fails Backdated {
  claim fails == (old @now is some(now) and at < now)
  claim if succeeds { @now == at } else { identical(self, old self) }
  claim @keeps_verdicts_of(old self)
  claim if succeeds { @has_news(result, old self) }

  // To every other key, an event is the same as silence until then.
  claim if succeeds { @differs_only_at(@key_of(old event), advanced(old self, at)) }

  // Its own key is live, and unless that has a verdict, it has seen exactly one more event.
  claim if succeeds { @has_taken_event(@key_of(old event), old self) }

  var reports = @advance(at)
  key = @key_of(event)
  if @deliver(key, at, event) is some(report) { reports.push(report) }
  reports
}

// Says that every event before `to` has been observed. Returns the verdicts that follow from the
// deadlines before `to`, oldest first. One at exactly `to` can still be met.
pub fn Monitor.advance(edit self, to: Moment) -> List<Report<Event, K>> fails Backdated {
  claim fails == (old @now is some(now) and to < now)
  claim if succeeds { @now == to } else { identical(self, old self) }
  claim @keeps_verdicts_of(old self)
  claim if succeeds { @has_news(result, old self) }

  // Every alarm that was due has gone off, and a key that had none is just as it was.
  claim @differs_only_where_due(to, old self)
  claim if succeeds {
    every key: K { not @is_due(key, to) }
  }

  if @now is some(now) and to < now { fail Backdated { at: to, now } }

  @now = to
  var reports = List<Report<Event, K>>()
  while @alarms.first_due(to) is some((_, key)) {
    invariant @has_news(reports, old self)
    invariant @differs_only_where_due(to, old self)

    if @step(key, :alarm) is some(report) { reports.push(report) }
  }

  reports
}

// Forgets a key without judging what's unfinished, and returns its verdict so far. Another event
// for that key would start it afresh.
pub fn Monitor.retire(edit self, key: K) -> Verdict<Event>? {
  claim identical(result, (old self).verdict(key))
  claim @verdict(key) is none and @differs_only_at(key, old self)

  match take try @remove(key) {
    :watching(_) => :undecided
    :decided(verdict) => verdict
  }
}

// Says that a key has had its last event, and retires it. The verdict is never `undecided`: an
// `eventually` or `until` that's still waiting is false, and an unbroken `always` is true.
pub fn Monitor.close(edit self, key: K) -> Verdict<Event>? {
  claim if (old self).verdict(key) is some(:undecided) {
    result is some(verdict) and verdict is not :undecided
  } else {
    identical(result, (old self).verdict(key))
  }

  claim @verdict(key) is none and @differs_only_at(key, old self)

  match take try @remove(key) {
    :watching(watch) => watch.instance.close(@now else panic("a live key has had an event"))
    :decided(verdict) => verdict
  }
}

// Says that the whole stream has ended, and gives every undecided key its final verdict, in the
// order that they started. The keys stay live, so a late event can't overturn those. If the stream
// was only cut off, don't call this, since those keys really are undecided.
pub fn Monitor.finish(edit self) -> List<Report<Event, K>> {
  claim @keeps_verdicts_of(old self) and @has_news(result, old self) and @now == old @now

  // The same keys are live, and they all have verdicts.
  claim every key: K {
    if (old self).verdict(key) is none { @verdict(key) is none } else { @is_decided(key) }
  }

  // Each report is what `close` would have returned.
  claim every report in result {
    identical(some(report.verdict), closed(old self, report.key))
  }

  // They're in order of serial number.
  claim every i in 1..result.size {
    (old self).serial(result[i - 1].key) <= (old self).serial(result[i].key)
  }

  keys = @undecided_keys()
  var reports = List<Report<Event, K>>()
  for at, key in keys {
    invariant reports.size == at and @now == old @now
    invariant @has_news(reports, old self)
    invariant every i, report in reports {
      report.key == keys[i] and identical(some(report.verdict), closed(old self, report.key))
    }

    invariant every other: K {
      if keys[..at].has(other) {
        @is_decided(other)
      } else {
        identical(@live.get(other), (old @live).get(other))
      }
    }

    reports.push(@conclude(key))
  }

  reports
}

fn Monitor.undecided_keys(self) -> List<K> {
  claim every key: K {
    result.count(each => each == key) == if @verdict(key) is some(:undecided) { 1 } else { 0 }
  }

  claim every i in 1..result.size { @serial(result[i - 1]) <= @serial(result[i]) }

  var keys = List<K>()
  for key, state in @live {
    if state is :watching(_) { keys.push(key) }
  }

  keys.sort_by_int(key => @serial(key))
  keys
}

// Closes a key, but keeps it live.
fn Monitor.conclude(edit self, key: K) -> Report<Event, K> {
  proved require @verdict(key) is some(:undecided)
  claim @differs_only_at(key, old self) and @has_news_of(key, result, old self)
  claim identical(some(result.verdict), closed(old self, key))

  verdict = @close(key) else panic("an undecided key is live")
  @live[key] = :decided(verdict)
  Report { key, verdict }
}

fn Monitor.serial(self, key: K) -> Int {
  if @live.get(key) is some(:watching(watch)) { watch.serial } else { -1 }
}

fn Monitor.remove(edit self, key: K) -> State<Event>? {
  state = try @live.swap_remove(key)
  @alarms.move(key, state.alarm_slot(), none)
  state
}

fn Monitor.deliver(edit self, key: K, at: Moment, take event: Event) -> Report<Event, K>? {
  // Otherwise a late event could meet a deadline that has elapsed.
  proved require @now == at and not @is_due(key, at)
  claim @differs_only_at(key, old self) and @keeps_verdicts_of(old self)
  claim @has_news_of(key, result, old self) and @has_taken_event(key, old self)

  match @live.get(key) {
    some(:decided(_)) => return none
    some(:watching(_)) => {}
    none => @start(key)
  }

  @step(key, :event(at, event))
}

fn Monitor.start(edit self, key: K) {
  proved require @now is not none and not @live.has(key)

  instance = Instance<Event>.new(@plan)
  @live[key] = :watching(Watch { instance, serial: @next_serial, alarm: none })
  @next_serial += 1
}

type Step<Event: Owned> = alarm | event(Moment, Event)

// Moves an undecided key's instance on. Then it either sets the key's next alarm, or replaces the
// instance with its verdict.
fn Monitor.step(edit self, key: K, take step: Step<Event>) -> Report<Event, K>? {
  proved require @verdict(key) is some(:undecided)
  claim @differs_only_at(key, old self) and @has_news_of(key, result, old self)
  claim @is_decided(key)
    or @event_count(key) == (old self).event_count(key) + if old step is :alarm { 0 } else { 1 }
  claim @live.has(key)

  :watching(watch) = edit @live[key] else panic("only an undecided key has an instance")
  verdict = match take step {
    :alarm => watch.instance.wake()
    :event(at, event) => watch.instance.observe(@plan, at, event, @meets)
  }

  slot = watch.alarm_slot()
  watch.alarm = if verdict is :undecided { watch.instance.next_alarm() } else { none }
  @alarms.move(key, slot, watch.alarm_slot())

  if verdict is :undecided { return none }
  @live[key] = :decided(verdict)
  Report { key, verdict }
}

fn Watch.alarm_slot(self) -> Slot? { (try @alarm, @serial) }

fn State.alarm_slot(self) -> Slot? {
  claim if self is :watching(watch) and watch.alarm is some(at) {
    result == (at, watch.serial)
  } else {
    result is none
  }

  if self is :watching(watch) { watch.alarm_slot() } else { none }
}

// Every key that was satisfied or violated still is, with the same witness.
pub spec fn Monitor.keeps_verdicts_of(self, earlier: Monitor<Event, Condition, K>) -> Bool {
  every key: K {
    if earlier.verdict(key) is some(:satisfied(_) | :violated(_)) {
      identical(@verdict(key), earlier.verdict(key))
    }
  }
}

// Each report is the verdict that its key now has. There's exactly one for each key that has
// reached a verdict since `earlier`, and none for any other.
pub spec fn Monitor.has_news(
  self,
  reports: [Report<Event, K>],
  earlier: Monitor<Event, Condition, K>,
) -> Bool {
  (every report in reports { identical(@verdict(report.key), some(report.verdict)) })
    and every key: K {
      is_new = @is_decided(key) and not earlier.is_decided(key)
      reports.count(report => report.key == key) == if is_new { 1 } else { 0 }
    }
}

spec fn Monitor.has_news_of(
  self,
  key: K,
  news: Report<Event, K>?,
  earlier: Monitor<Event, Condition, K>,
) -> Bool {
  is_new = @is_decided(key) and not earlier.is_decided(key)
  match news {
    some(report) => is_new and report.key == key and identical(@verdict(key), some(report.verdict))
    none => not is_new
  }
}

spec fn Monitor.is_due(self, key: K, by: Moment) -> Bool {
  @live.get(key) is some(:watching(watch)) and watch.instance.next_alarm() is some(at) and at < by
}

spec fn Monitor.is_decided(self, key: K) -> Bool {
  @verdict(key) is some(:satisfied(_) | :violated(_))
}

// No other key's verdict, progress or alarm is different, and nor is the clock or the rule.
spec fn Monitor.differs_only_at(self, key: K, earlier: Monitor<Event, Condition, K>) -> Bool {
  @now == earlier.now
    and identical(@plan, earlier.plan)
    and every other: K { other == key or @is_same_at(other, earlier) }
}

// The same keys are live, none has seen an event, and only those with an alarm before `to` differ.
spec fn Monitor.differs_only_where_due(
  self,
  to: Moment,
  earlier: Monitor<Event, Condition, K>,
) -> Bool {
  identical(@plan, earlier.plan) and every key: K {
    if earlier.is_due(key, to) {
      @live.has(key) and (@is_decided(key) or @event_count(key) == earlier.event_count(key))
    } else {
      @is_same_at(key, earlier)
    }
  }
}

spec fn Monitor.is_same_at(self, key: K, earlier: Monitor<Event, Condition, K>) -> Bool {
  identical(@live.get(key), earlier.live.get(key)) and @alarms.is_same_for(key, earlier.alarms)
}

spec fn Monitor.has_taken_event(self, key: K, earlier: Monitor<Event, Condition, K>) -> Bool {
  @is_decided(key) or (@live.has(key) and @event_count(key) == earlier.event_count(key) + 1)
}

spec fn Monitor.event_count(self, key: K) -> Int {
  if @live.get(key) is some(:watching(watch)) { watch.instance.event_count } else { 0 }
}

// Only claims call these two, since they can't call a method that edits.
fn advanced<Event: Owned, Condition: Owned + Copy, K: Key + Owned + Copy>(
  take monitor: Monitor<Event, Condition, K>,
  to: Moment,
) -> Monitor<Event, Condition, K> {
  _ = monitor.advance(to)
  monitor
}

fn closed<Event: Owned, Condition: Owned + Copy, K: Key + Owned + Copy>(
  take monitor: Monitor<Event, Condition, K>,
  key: K,
) -> Verdict<Event>? {
  monitor.close(key)
}
