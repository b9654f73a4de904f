// The stream of requests and answers that the audits' scripts share.
import ../../audits { Audit, Check, Counts }
import ../../rules { eventually, holds, within }
import ./measure { Failed }

// `first` marks the start of a stream. `missing` is for rules to wait for in vain.
pub type Kind = request | answer | refusal | first | missing

pub data Event { key: Int = 0, kind: Kind, body: List<u8> = [] }

pub type EventAudit = Audit<Event, Kind, Int>

pub fn is_kind(event: Event, kind: Kind) -> Bool { event.kind == kind }
pub fn key_of(event: Event) -> Int { event.key }
pub fn second(n: Int) -> Moment { Moment.epoch() + n * 1s }

pub fn reply(name: Text = "reply") -> Check<Kind> {
  Check { name, trigger: :request, rule: eventually(holds(Kind.answer), within(5s)) }
}

pub fn expect_counts(audit: EventAudit, name: Str, expected: Counts) {
  counts = audit.counts(name) else fail Failed { why: "there's no check named {name}" }
  if counts != expected {
    fail Failed { why: "{name} has {counts}, and not {expected}" }
  }
}

pub fn expect_live(audit: EventAudit, expected: Int) {
  live = audit.live_keys().size
  if live != expected {
    fail Failed { why: "{live} keys are live, and not {expected}" }
  }
}
