// Runs an audit with several keys and checks through random calls, beside a slow model of its
// cases.
import random { Rng }

import ../audits { Breach, Check, Counts, OpenCase, ShortLimit }
import ../monitors { Backdated }
import ../rules { Rule, Window }
import ../verdicts { Evidence, Sighting, Witness }
import ./justification { expect_breach_justified }
import ./model { Entry, History }
import ./samples { meets, random_gap, random_lasting_rule, random_odds, random_word }
import ./scripted { Note, NoteAudit, audit_for, limited_audit }

const key_count = 3

type Call = observe(Moment, Note) | advance(Moment) | close(Int) | retire(Int) | finish

// `check` is a position in the list of checks.
data Case { key: Int, at: Moment, position: Int, check: Int }

// A live key. Its open cases are in the order that they were opened.
data Known {
  key: Int,
  latest_at: Moment,
  pasts: List<List<Seen>>,  // The events that each check knows of.
  next_position: Int = 0,
  open: List<Case> = [],
  has_ended: Bool = false,
}

data Seen { position: Int, entry: Entry }

type Trial {
  checks: List<Check<Char>>,
  limit: Duration?,
  audit: NoteAudit,
  now: Moment = Moment.epoch(),
  keys: List<Known> = [],  // In the order that they started.
  counts: List<Counts>,
}

// They look back no further than `limit`, if there is one.
fn random_checks(edit rng: Rng, limit: Duration?) -> List<Check<Char>> {
  List.filled_by(rng.between(1, 3), n => {
    trigger: Char? = if rng.chance(0.25) { none } else { ['a', 'b', 'd'][rng.below(3)] }
    var rule = random_lasting_rule(edit rng)
    if limit is some(length) { rule = cut_back_to(length, rule) }
    Check { name: "check {n}", trigger, rule }
  })
}

// Cuts short each window that looks back further than `limit`, and changes nothing else.
fn cut_back_to(limit: Duration, rule: Rule<Char>) -> Rule<Char> {
  match rule {
    :holds(_) => rule
    :negate(inner) => :negate(cut_back_to(limit, inner))
    :all_of(parts) => :all_of(parts.map(part => cut_back_to(limit, part)))
    :any_of(parts) => :any_of(parts.map(part => cut_back_to(limit, part)))
    :always(inner, window) => :always(cut_back_to(limit, inner), window)
    :eventually(goal, window) => :eventually(cut_back_to(limit, goal), window)
    :until(hold, goal, window) => :until(cut_back_to(limit, hold), cut_back_to(limit, goal), window)
    :once(goal, window) => :once(cut_back_to(limit, goal), cut_to(limit, window))
    :since(hold, goal, window) =>
      :since(cut_back_to(limit, hold), cut_back_to(limit, goal), cut_to(limit, window))
  }
}

fn cut_to(limit: Duration, window: Window) -> Window {
  Window { from: min(window.from, limit), to: min(window.to else limit, limit) }
}

fn random_calls(edit rng: Rng, count: Size) -> List<Call> {
  odds = random_odds(edit rng)
  var now = Moment.epoch()
  List.filled_by(count, _ => {
    key = if rng.chance(0.4) { 0 } else { rng.below(key_count) }
    note = Note { key, word: random_word(edit rng, odds) }
    kind = rng.below(40)
    if kind >= 4 { now += random_gap(edit rng) }
    match kind {
      0 => Call.retire(key)
      1 => Call.close(key)
      2 => Call.observe(now - 1us, note)
      3 => if rng.chance(0.3) { Call.finish } else { Call.advance(now - 1us) }
      4..=8 => Call.advance(now)
      else => Call.observe(now, note)
    }
  })
}

// These are shorter than some of the windows that look ahead, and longer than others.
fn random_limit(edit rng: Rng) -> Duration { [1us, 1s, 2s, 3s, 5s, 8s][rng.below(6)] }

fn started_audit(checks: [Check<Char>], limit: Duration?) -> NoteAudit {
  var audit = if limit is some(length) { limited_audit(checks, length) } else { audit_for(checks) }
  _ = audit.advance(Moment.epoch())
  audit
}

fn breaches_from(edit audit: NoteAudit, call: Call) -> List<Breach<Note, Int>> {
  match call {
    :observe(at, note) => audit.observe(at, note) catch _ { [] }
    :advance(to) => audit.advance(to) catch _ { [] }
    :close(key) => audit.close(key) else []
    :retire(key) => {
      _ = audit.retire(key)
      []
    }
    :finish => audit.finish()
  }
}

test "breaches, open cases and counts agree with the model after every call" (seed: Int) {
  var rng = random.new(seed)
  has_limit = each(false, true)
  for _ in 0..3 {
    limit: Duration? = if has_limit { random_limit(edit rng) } else { none }
    checks = random_checks(edit rng, limit)
    counts = List.filled(checks.size, Counts {})
    var trial = Trial { checks, limit, audit: started_audit(checks, limit), counts }
    for call in random_calls(edit rng, rng.between(0, 60)) + [Call.finish] {
      trial.make(call)
      trial.check_state()
    }
  }
}

test "a check's breaches and counts are the same as if it were alone" (seed: Int) {
  var rng = random.new(seed)
  limit = each(none, some(random_limit(edit rng)))
  checks = random_checks(edit rng, limit)
  var audit = started_audit(checks, limit)
  var alone = checks.map(check => started_audit([check], limit))
  for call in random_calls(edit rng, 200) + [Call.finish] {
    breaches = breaches_from(edit audit, call)
    for i, check in checks {
      expect breaches.filter(breach => breach.check == check.name)
        == breaches_from(edit alone[i], call)
      expect audit.counts(check.name) == alone[i].counts(check.name)
    }
  }
}

test "a key's breaches are the same as if the other keys' events were silence" (seed: Int) {
  var rng = random.new(seed)
  limit = each(none, some(random_limit(edit rng)))
  checks = random_checks(edit rng, limit)
  var audit = started_audit(checks, limit), alone = started_audit(checks, limit)
  for call in random_calls(edit rng, 200) + [Call.finish] {
    own_call = if call is :observe(at, note) and note.key != 0 { Call.advance(at) } else { call }
    expect breaches_from(edit audit, call).filter(breach => breach.key == 0)
      == breaches_from(edit alone, own_call)
  }
}

test "a limit is refused for the first check that looks back further, if any does" (seed: Int) {
  var rng = random.new(seed)
  for _ in 0..20 {
    checks = random_checks(edit rng, none)
    limit = random_limit(edit rng)
    var refused: Text? = none
    _ = limited_audit(checks, limit) catch ShortLimit(e) { refused = e.check }
    expect refused
      == checks.first_where(check => cut_back_to(limit, check.rule) != check.rule)?.name
  }
}

// The shortest limit that's accepted is the likeliest to do harm.
fn audit_with_shortest_limit(checks: [Check<Char>]) -> NoteAudit? {
  for seconds in 0..=10 {
    return limited_audit(checks, max(1us, seconds * 1s)) catch _ { continue }
  }

  none
}

// This leaves out positions and the order of keys, since a fresh start changes those.
fn dated_cases(breaches: [Breach<Note, Int>]) -> List<(Int, Text, Moment, Text, Moment)> {
  cases = breaches.map(breach => {
    opened_by = breach.opened_by
    (breach.key, breach.check, opened_by.at, opened_by.event.word, breach.witness.decided_at)
  })

  cases.sorted()
}

test "a limit that's accepted changes no case's outcome or date, until the finish" (seed: Int) {
  var rng = random.new(seed)
  for _ in 0..10 {
    checks = random_checks(edit rng, if rng.chance(0.5) { random_limit(edit rng) } else { none })
    var limited = audit_with_shortest_limit(checks) else continue
    var unlimited = audit_for(checks)
    for call in random_calls(edit rng, 200).filter(call => call is not :finish) + [Call.finish] {
      expect dated_cases(breaches_from(edit limited, call))
        == dated_cases(breaches_from(edit unlimited, call))
      for check in checks {
        expect limited.counts(check.name) == unlimited.counts(check.name)
      }
    }
  }
}

fn Trial.make(edit self, call: Call) {
  match call {
    :observe(at, note) if at < @now => expect @audit.observe(at, note) fails Backdated { .. }
    :advance(to) if to < @now => expect @audit.advance(to) fails Backdated { .. }
    :observe(at, note) => {
      breaches = @audit.observe(at, note)
      from_silence = breaches.count(breach => breach.witness.decided_at < at)
      @pass_time(at, breaches[..from_silence])
      @add_event(note)
      @settle(breaches[from_silence..])
    }
    :advance(to) => @pass_time(to, @audit.advance(to))
    :close(key) => if @place_of(key) is some(place) {
      @keys[place].has_ended = true
      @settle(@audit.close(key) else panic("the key is live"))
      _ = @keys.remove(place)
    } else {
      expect @audit.close(key) is none
    }
    :retire(key) => {
      retired = @audit.retire(key)
      @check_listing(key, retired)
      place = @place_of(key) else return
      for case in @keys.remove(place).open { @counts[case.check].dropped += 1 }
    }
    :finish => {
      for edit known in @keys { known.has_ended = true }
      @settle(@audit.finish())
    }
  }
}

fn Trial.place_of(self, key: Int) -> Int? { @keys.find_where(known => known.key == key) }

fn Known.is_idle(self, now: Moment, limit: Duration?) -> Bool {
  limit is some(length) and now - @latest_at > length
}

fn Trial.pass_time(edit self, to: Moment, take breaches: List<Breach<Note, Int>>) {
  @now = to
  @settle(breaches)
  @keys.retain(known => not known.is_idle(to, @limit) or not known.open.is_empty())
}

// The key goes last, and keeps only its open cases, and the past of each check that has one.
fn Trial.start_afresh(edit self, key: Int) {
  var fresh = Known { key, latest_at: @now, pasts: List.filled(@checks.size, List<Seen>()) }
  if @place_of(key) is some(place) {
    idle = @keys.remove(place)
    fresh.open = idle.open
    for case in idle.open { fresh.pasts[case.check] = idle.pasts[case.check] }
  }

  @keys.push(fresh)
}

fn Trial.add_event(edit self, note: Note) {
  if not @keys.any(known => known.key == note.key and not known.is_idle(@now, @limit)) {
    @start_afresh(note.key)
  }

  place = @place_of(note.key) else panic("the key has started")
  edit known = @keys[place]
  known.latest_at = @now
  if known.has_ended { return }

  position = copy known.next_position
  known.next_position += 1
  for i, check in @checks {
    known.pasts[i].push(Seen { position, entry: Entry { at: @now, word: note.word } })
    if check.trigger is some(letter) and not meets(note.word, letter) { continue }
    known.open.push(Case { key: note.key, at: @now, position, check: i })
    @counts[i].opened += 1
  }
}

// Settles the cases that the model now can. The false ones have to be just those that were
// reported.
fn Trial.settle(edit self, take breaches: List<Breach<Note, Int>>) {
  var expected = List<(Moment, Case)>()
  for edit known in @keys {
    histories = known.pasts.map(past => {
      History { entries: past.map(seen => seen.entry), now: @now, has_ended: known.has_ended }
    })

    truths = List.filled_by(@checks.size, i => histories[i].truths(@checks[i].rule))
    for case in replace(edit known.open, []) {
      past = known.pasts[case.check]
      index = index_in(past, case.at, case.position)
      match truths[case.check][index] {
        :unknown => known.open.push(case)
        :yes => @counts[case.check].kept += 1
        :no => {
          @counts[case.check].breached += 1
          breach = breaches.first_where(each => case_of(each, @checks) == case)
            else panic("{case} wasn't reported")
          expect breach.opened_by.event.word == past[index].entry.word
          rule = @checks[case.check].rule
          witness = numbered_by(past, breach.witness)
          expect_breach_justified(witness, rule, case.key, index, histories[case.check])
          expected.push((breach.witness.decided_at, case))
        }
      }
    }
  }

  // They were gathered in the order of ties, and the sort is stable.
  expected.sort_by(((at, _)) => at)
  expect breaches.map(breach => (breach.witness.decided_at, case_of(breach, @checks))) == expected
}

fn index_in(past: [Seen], at: Moment, position: Int) -> Int {
  past.find_where(seen => seen.entry.at == at and seen.position == position)
    else panic("the check knows of no event #{position} at {at}")
}

// Replaces each position with the event's index in `past`, which may span several fresh starts.
fn numbered_by(past: [Seen], witness: Witness<Note>) -> Witness<Note> {
  evidence = witness.evidence.map(item => match item {
    :event(seen) => Evidence<Note>.event(renumbered(past, seen))
    :deadline(at, seen) => Evidence<Note>.deadline(at, renumbered(past, seen))
    :end_of_stream(_) => item
  })

  Witness { decided_at: witness.decided_at, evidence }
}

fn renumbered(past: [Seen], seen: Sighting<Note>) -> Frozen<Sighting<Note>> {
  Frozen.of(Sighting { ..seen, position: index_in(past, seen.at, seen.position) })
}

fn case_of(breach: Breach<Note, Int>, checks: [Check<Char>]) -> Case {
  check = checks.find_where(each => each.name == breach.check) else panic("no check has that name")
  Case { key: breach.key, at: breach.opened_by.at, position: breach.opened_by.position, check }
}

fn Trial.check_state(self) {
  expect @audit.now == @now and @audit.live_keys() == @keys.map(known => known.key)
  for key in 0..key_count { @check_listing(key, @audit.open_cases(key)) }
  for i, check in @checks {
    open = @keys.sum(known => known.open.count(case => case.check == i))
    expect @audit.counts(check.name) == Counts { ..@counts[i], open }
  }
}

fn Trial.check_listing(self, key: Int, listing: List<OpenCase<Note>>?) {
  expect (listing is none) == (@place_of(key) is none)
  cases = listing else return
  known = @keys[@place_of(key) else never]
  expect cases.map(case => (case.check, case.opened_by.position, case.opened_by.at))
    == known.open.map(case => (@checks[case.check].name, case.position, case.at))
}
