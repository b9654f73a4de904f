// A monitor's verdicts, and the witnesses that explain both those and an audit's breaches.

pub module

pub type Verdict<Event: Owned> = undecided | satisfied(Witness<Event>) | violated(Witness<Event>)

pub type Decided<Event: Owned> = Verdict<Event> where it is not :undecided

// The evidence is in order of time, and its size depends only on the rule. It has whatever settled
// the verdict or the breach, and the events and deadlines that led there. Where the answer rests on
// every event in a stretch, as a satisfied `always` does, the events inside it aren't listed.
pub data Witness<Event: Owned> { decided_at: Moment, evidence: List<Evidence<Event>> }

pub type Evidence<Event: Owned> =
  | event(Frozen<Sighting<Event>>)
  | deadline(at: Moment, opened_by: Frozen<Sighting<Event>>)
  | end_of_stream(at: Moment)

// An event as a monitor or an audit saw it. Its position counts its own key's events, from 0 each
// time that the key starts.
pub data Sighting<Event: Owned> { position: Int, at: Moment, event: Event }

pub fn Evidence.at(self) -> Moment {
  match self {
    :event(sighting) => sighting.at
    :deadline(at, _) | :end_of_stream(at) => at
  }
}
