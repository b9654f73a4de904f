// README.md's example of an audit.
import ../audits { Audit, Check }
import ../rules { eventually, holds, within }

type Kind = request | answer

data Message { client: Text, kind: Kind }

fn is_kind(message: Message, kind: Kind) -> Bool { message.kind == kind }
fn client_of(message: Message) -> Text { message.client }

fn main() {
  rule = eventually(holds(Kind.answer), within(5s))
  reply = Check { name: "reply", trigger: Kind.request, rule }
  var audit = Audit.new([reply], is_kind, client_of)

  start = Moment.epoch()
  var breaches = audit.observe(start, Message { client: "ann", kind: :request })
  breaches += audit.observe(start + 1s, Message { client: "ann", kind: :request })
  breaches += audit.observe(start + 10s, Message { client: "ann", kind: :request })
  breaches += audit.observe(start + 12s, Message { client: "ann", kind: :answer })
  breaches += audit.finish()

  for breach in breaches {
    (asked, due) = (breach.opened_by.at - start, breach.witness.decided_at - start)
    Console.print("{breach.check}: {breach.key} asked at {asked}, and had no answer by {due}")
  }

  if audit.counts("reply") is some(counts) {
    Console.print("{counts.kept} of {counts.opened} answered in time")
  }
}
