// A slow model of an audit's keys, cases and counts. A trial makes each call of both a real audit
// and the model, and expects them to agree.
import ../audits { Breach, Check, Counts, OpenCase }
import ../monitors { Backdated }
import ../verdicts { Evidence, Sighting, Witness }
import ./audit_samples { Call, key_count }
import ./justification { expect_breach_justified }
import ./model { Entry, History }
import ./samples { meets }
import ./scripted { Note, NoteAudit }

// `check` is a position in the list of checks.
data Case { key: Int, at: Moment, position: Int, check: Int }

// A live key. Its open cases are in the order that they were opened.
data Known {
  key: Int,
  latest_at: Moment,
  pasts: List<List<Seen>>,  // The events that each check knows of.
  next_position: Int = 0,
  open: List<Case> = [],
  has_ended: Bool = false,
}

data Seen { position: Int, entry: Entry }

pub type Trial {
  checks: List<Check<Char>>,
  limit: Duration?,
  audit: NoteAudit,
  now: Moment = Moment.epoch(),
  keys: List<Known> = [],  // In the order that they started.
  counts: List<Counts>,
}

// The audit has to be a new one with these checks and this limit, whose clock is at the epoch.
pub fn Trial.new(checks: [Check<Char>], limit: Duration?, take audit: NoteAudit) -> Trial {
  Trial { checks, limit, audit, counts: List.filled(checks.size, Counts {}) }
}

pub fn Trial.make(edit self, call: Call) {
  match call {
    :observe(at, note) if at < @now => expect @audit.observe(at, note) fails Backdated { .. }
    :advance(to) if to < @now => expect @audit.advance(to) fails Backdated { .. }
    :observe(at, note) => {
      breaches = @audit.observe(at, note)
      from_silence = breaches.count(breach => breach.witness.decided_at < at)
      @pass_time(at, breaches[..from_silence])
      @add_event(note)
      @settle(breaches[from_silence..])
    }
    :advance(to) => @pass_time(to, @audit.advance(to))
    :close(key) => if @place_of(key) is some(place) {
      @keys[place].has_ended = true
      @settle(@audit.close(key) else panic("the key is live"))
      _ = @keys.remove(place)
    } else {
      expect @audit.close(key) is none
    }
    :retire(key) => {
      retired = @audit.retire(key)
      @check_listing(key, retired)
      place = @place_of(key) else return
      for case in @keys.remove(place).open { @counts[case.check].dropped += 1 }
    }
    :finish => {
      for edit known in @keys { known.has_ended = true }
      @settle(@audit.finish())
    }
  }
}

fn Trial.place_of(self, key: Int) -> Int? { @keys.find_where(known => known.key == key) }

fn Known.is_idle(self, now: Moment, limit: Duration?) -> Bool {
  limit is some(length) and now - @latest_at > length
}

fn Trial.pass_time(edit self, to: Moment, take breaches: List<Breach<Note, Int>>) {
  @now = to
  @settle(breaches)
  @keys.retain(known => not known.is_idle(to, @limit) or not known.open.is_empty())
}

// The key goes last, and keeps only its open cases, and the past of each check that has one.
fn Trial.start_afresh(edit self, key: Int) {
  var fresh = Known { key, latest_at: @now, pasts: List.filled(@checks.size, List<Seen>()) }
  if @place_of(key) is some(place) {
    idle = @keys.remove(place)
    fresh.open = idle.open
    for case in idle.open { fresh.pasts[case.check] = idle.pasts[case.check] }
  }

  @keys.push(fresh)
}

fn Trial.add_event(edit self, note: Note) {
  if not @keys.any(known => known.key == note.key and not known.is_idle(@now, @limit)) {
    @start_afresh(note.key)
  }

  place = @place_of(note.key) else panic("the key has started")
  edit known = @keys[place]
  known.latest_at = @now
  if known.has_ended { return }

  position = copy known.next_position
  known.next_position += 1
  for i, check in @checks {
    known.pasts[i].push(Seen { position, entry: Entry { at: @now, word: note.word } })
    if check.trigger is some(letter) and not meets(note.word, letter) { continue }
    known.open.push(Case { key: note.key, at: @now, position, check: i })
    @counts[i].opened += 1
  }
}

// Settles the cases that the model now can. The false ones have to be just those that were
// reported.
fn Trial.settle(edit self, take breaches: List<Breach<Note, Int>>) {
  var expected = List<(Moment, Case)>()
  for edit known in @keys {
    histories = known.pasts.map(past => {
      History { entries: past.map(seen => seen.entry), now: @now, has_ended: known.has_ended }
    })

    truths = List.filled_by(@checks.size, i => histories[i].truths(@checks[i].rule))
    for case in replace(edit known.open, []) {
      past = known.pasts[case.check]
      index = index_in(past, case.at, case.position)
      match truths[case.check][index] {
        :unknown => known.open.push(case)
        :yes => @counts[case.check].kept += 1
        :no => {
          @counts[case.check].breached += 1
          breach = breaches.first_where(each => case_of(each, @checks) == case)
            else panic("{case} wasn't reported")
          expect breach.opened_by.event.word == past[index].entry.word
          rule = @checks[case.check].rule
          witness = numbered_by(past, breach.witness)
          expect_breach_justified(witness, rule, case.key, index, histories[case.check])
          expected.push((breach.witness.decided_at, case))
        }
      }
    }
  }

  // They were gathered in the order of ties, and the sort is stable.
  expected.sort_by(((at, _)) => at)
  expect breaches.map(breach => (breach.witness.decided_at, case_of(breach, @checks))) == expected
}

fn index_in(past: [Seen], at: Moment, position: Int) -> Int {
  past.find_where(seen => seen.entry.at == at and seen.position == position)
    else panic("the check knows of no event #{position} at {at}")
}

// Replaces each position with the event's index in `past`, which may span several fresh starts.
fn numbered_by(past: [Seen], witness: Witness<Note>) -> Witness<Note> {
  evidence = witness.evidence.map(item => match item {
    :event(seen) => Evidence<Note>.event(renumbered(past, seen))
    :deadline(at, seen) => Evidence<Note>.deadline(at, renumbered(past, seen))
    :end_of_stream(_) => item
  })

  Witness { decided_at: witness.decided_at, evidence }
}

fn renumbered(past: [Seen], seen: Sighting<Note>) -> Frozen<Sighting<Note>> {
  Frozen.of(Sighting { ..seen, position: index_in(past, seen.at, seen.position) })
}

fn case_of(breach: Breach<Note, Int>, checks: [Check<Char>]) -> Case {
  check = checks.find_where(each => each.name == breach.check) else panic("no check has that name")
  Case { key: breach.key, at: breach.opened_by.at, position: breach.opened_by.position, check }
}

pub fn Trial.check_state(self) {
  expect @audit.now == @now and @audit.live_keys() == @keys.map(known => known.key)
  for key in 0..key_count { @check_listing(key, @audit.open_cases(key)) }
  for i, check in @checks {
    open = @keys.sum(known => known.open.count(case => case.check == i))
    expect @audit.counts(check.name) == Counts { ..@counts[i], open }
  }
}

fn Trial.check_listing(self, key: Int, listing: List<OpenCase<Note>>?) {
  expect (listing is none) == (@place_of(key) is none)
  cases = listing else return
  known = @keys[@place_of(key) else never]
  expect cases.map(case => (case.check, case.opened_by.position, case.opened_by.at))
    == known.open.map(case => (@checks[case.check].name, case.position, case.at))
}
