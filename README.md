# monitors

A Stet package that checks timed rules over a stream of events. For each key, such as an order or a
robot, it answers satisfied, violated or undecided, and cites the events and deadlines that show
why. A monitor gives each key one verdict. To hear of every breach, by name, use an
[audit](#audits).

Add it to your program with `stet add PATH/TO/THIS/FOLDER acme/monitors`, with any scope in place of
`acme`. It uses no ports and never reads a clock: you give it each time.

```stet
import acme/monitors { Monitor }
import acme/monitors/rules { always, eventually, holds, within }

type Kind = request | answer

data Message { client: Text, kind: Kind }

fn is_kind(message: Message, kind: Kind) -> Bool { message.kind == kind }
fn client_of(message: Message) -> Text { message.client }

fn main() {
  // Every request is answered within five seconds.
  rule = always(holds(Kind.request).implies(eventually(holds(Kind.answer), within(5s))))
  var monitor = Monitor.new(rule, is_kind, client_of)

  start = Moment.epoch()
  _ = monitor.observe(start, Message { client: "ann", kind: :request })
  _ = monitor.observe(start + 1s, Message { client: "bo", kind: :request })
  _ = monitor.observe(start + 2s, Message { client: "ann", kind: :answer })

  // This prints "bo had no answer by 6s". Ann stays undecided, since she may ask again.
  for report in monitor.advance(start + 10s) {
    if report.verdict is :violated(witness) {
      Console.print("{report.key} had no answer by {witness.decided_at - start}")
    }
  }
}
```

The example drops the reports from `observe`, but a real program should read them, since any event
can move the clock past another key's deadline. demo/main.stet does that, and prints its witnesses.
Build it with `stet build demo/main.stet -o tmp/demo`, and run `tmp/demo`.

## Rules

A rule is a value of `Rule<Condition>`, from the module `rules`. It's true or false at an event, and
a key's verdict is its value at that key's first event. So most rules begin with `always`.

| Rule | It's true at an event if |
|-|-|
| `holds(condition)` | your function says that the event meets the condition |
| `negate(r)`, `all_of([…])`, `any_of([…])`, `a.implies(b)` | as in Boolean logic |
| `always(r)` | `r` is true at this event and every later one |
| `eventually(r)` | `r` is true at this event or a later one |
| `until(hold, goal)` | `goal` is true at this event or a later one, and `hold` at each event from this one until just before that |
| `once(r)` | `r` was true at this event or an earlier one |
| `since(hold, goal)` | `goal` was true at this event or an earlier one, and `hold` at each event after that, including this one |

The last five can take a window as their last argument: `within(5s)`, `between(1s, 5s)` or
`at_least(1s)`. It says how far from this event to look for `r` or `goal`, and includes both ends.
Any rule can go inside any other.

## A monitor's calls

| Call | What it does |
|-|-|
| `observe(at, event)` | Moves the clock to `at`, and gives the event to its key. Returns the new verdicts, for any key. |
| `advance(to)` | Moves the clock during silence, and returns the new verdicts. A deadline elapses once the clock is past it. |
| `verdict(key)` | Returns the key's verdict, or none if it isn't live. |
| `live_keys()` | Lists the keys that have had an event, and haven't been retired or closed since. |
| `retire(key)` | Forgets a key, and returns its verdict so far. Its next event would start it afresh. |
| `close(key)` | Says that a key has had its last event, and retires it with a final verdict. An `eventually` or `until` that's still waiting is false, and an unbroken `always` is true. |
| `finish()` | Ends the stream, and returns a final verdict for each key that was undecided. The keys stay live with their verdicts. |

`observe` and `advance` fail with `Backdated` for a time before the clock. A key with a verdict
ignores further events, and stays live until you retire or close it. So do that as you handle its
report, unless it may have more events.

A witness (see verdicts.stet) lists events, elapsed deadlines and perhaps the end of the stream, in
order of time. Its size is bounded by the rule. So where a verdict rests on every event in a
stretch, as a satisfied `always` does, it doesn't cite each of them. A search that fails cites where
it began, and the break, deadline or end of the stream that stopped it, if any. One that succeeds
cites only what it found, and not where its window began or the events at which its `hold` was true.

## Audits

Choose a monitor when one verdict for each key is enough, as when the first violation stops a robot.
Choose an audit when a key goes on after a breach and you want every one, when you need to know
which of several rules broke, or when you want to count how often each was kept.

```stet
import acme/monitors/audits { Audit, Check }
import acme/monitors/rules { eventually, holds, within }

type Kind = request | answer

data Message { client: Text, kind: Kind }

fn is_kind(message: Message, kind: Kind) -> Bool { message.kind == kind }
fn client_of(message: Message) -> Text { message.client }

fn main() {
  rule = eventually(holds(Kind.answer), within(5s))
  reply = Check { name: "reply", trigger: Kind.request, rule }
  var audit = Audit.new([reply], is_kind, client_of)

  start = Moment.epoch()
  var breaches = audit.observe(start, Message { client: "ann", kind: :request })
  breaches += audit.observe(start + 1s, Message { client: "ann", kind: :request })
  breaches += audit.observe(start + 10s, Message { client: "ann", kind: :request })
  breaches += audit.observe(start + 12s, Message { client: "ann", kind: :answer })
  breaches += audit.finish()

  for breach in breaches {
    (asked, due) = (breach.opened_by.at - start, breach.witness.decided_at - start)
    Console.print("{breach.check}: {breach.key} asked at {asked}, and had no answer by {due}")
  }

  if audit.counts("reply") is some(counts) {
    Console.print("{counts.kept} of {counts.opened} answered in time")
  }
}
```

It prints this, and is also in demo/audit.stet:

```text
reply: ann asked at 0s, and had no answer by 5s
reply: ann asked at 1s, and had no answer by 6s
1 of 3 answered in time
```

A check has a name, a rule, and a trigger, which is a condition. Leave the trigger out to check
every event. Each event that meets it opens a case, which asks whether the rule is true at that
event, given the key's whole history. So a check's rule needs no `always` around it. A case is open
until it's kept or breached, and a breach ends only its own case. `Audit.new` fails with
`RepeatedName` if two checks have the same name.

| Call | What it does |
|-|-|
| `observe(at, event)`, `advance(to)` | Move the clock as a monitor's do, or fail with `Backdated`. They return the new breaches, for any key, and clear [idle keys](#idle-keys) away if there's a limit. |
| `counts(name)` | Returns how many of a check's cases were `opened`, `kept`, `breached` and `dropped`, and how many are `open`, or none for an unknown name. It covers forgotten keys too. |
| `live_keys()` | Lists the keys that have had an event, and haven't been retired, closed or cleared since, in the order that they started. |
| `open_cases(key)` | Lists a key's open cases, each with its `check` and the event that it was `opened_by`. |
| `close(key)` | Settles a key's open cases as a monitor's `close` would, returns the breaches, and forgets the key. |
| `retire(key)` | Forgets a key, and returns its open cases unjudged. They count as dropped. |
| `finish()` | Settles every open case as `close` would, and returns the breaches. The keys stay live, and ignore further events. |

`open_cases`, `close` and `retire` return none for a key that isn't live. An audit from `Audit.new`
never forgets a key unasked, so close or retire each one once it has had its last event.

A breach has its `key`, its `check`'s name, the event that it was `opened_by`, and a `witness`,
which always cites that event. Breaches come oldest first. Ties go by the order in which keys
started, then the order of the opening events, and then that of the checks. Open cases are listed in
that order.

### Idle keys

If keys just fall silent, give the audit an idle limit, by making it like this:

```stet
var audit = Audit.with_idle_limit([reply], is_kind, client_of, 60s)
```

That fails with `UnusableLimit` for a limit of zero or less, then as `Audit.new` does, and then with
`ShortLimit` if a check looks back further than the limit. Monitors have no such limit.

A key is idle once the clock is more than the limit past its latest event. Every accepted event
counts, even one that meets no trigger, or that a finished key ignores. `observe` and `advance`
clear idle keys away, and `observe` does so before it gives the event to its key. A cleared key
isn't live and takes no memory, but the counts still cover it. Its next event starts it afresh, at
position 0 and last in the order of keys.

- **A key isn't cleared while it has an open case,** so no case is dropped or cut short. It goes
  once its last case is settled. If its next event comes first, it still starts at position 0 and
  last in order, but each check that has an open case keeps its cases and its past. A case with no
  deadline, such as an unbroken `always`, can keep its key live until you close or retire it. So
  give your rules deadlines if you rely on the limit to bound memory.
- **The limit has to cover every look back,** since a cleared key's past is gone. It's refused if
  any `once` or `since`, anywhere in a check's rule, has a window that ends beyond the limit or has
  no end. One that ends exactly at the limit is fine. Each window is judged alone, so nested ones
  don't add up, and those that look ahead don't count. `ShortLimit` gives the `limit`, the name of
  the first such `check`, and the limit that it `needed`, or none if its window needs an end.

So until you call `finish`, a limit never changes which cases are kept or breached, or their dates.

## Costs

An event's cost, averaged over the stream, depends on the rule and not on how much its windows hold.
A key's alarm costs the logarithm of the number of keys. One machine took 0.4 µs an event for the
rule above, and 3 to 10 µs for five nested operators with windows of 100 to 50,000 events.

A live key with an open deadline takes about 2 KB. Beyond that, memory is linear in open obligations
and in events inside windows, apart from some [leftovers](#leftovers). Obligations that wait for the
same thing with no deadline are merged, so a million unanswered requests take the room of one,
however many kinds of request there are. `always` over `all_of` 40 such rules stays under 2 MB,
whichever of them each event meets. That level grows with the square of the number of parts, to
about 40 MB for 300.

Obligations that differ aren't merged, and deeper nesting can make a new one of nearly every event.
That can happen when one operator keeps asking about another that has a window or a hold, with
several kinds of unanswered obligation inside it. For example, `always(always(all_of(…),
within(1s)))` over ten kinds of request in random order, 50 to a window, grows by about 3 KB an
event until they're answered. It also happens when events meet ever new mixes of an `all_of` that's
inside an `any_of` with another open obligation. To bound such a rule, give its innermost
obligations deadlines.

In an audit, an event's cost, averaged over the stream, depends on the checks and on the cases that
it settles, and not on how many are open. The same machine took 2 to 6 µs an event, with 20 or
50,000 cases open. Cases aren't merged, so each open one takes about 0.4 KB, or 1.6 KB with a
deadline. A check that doesn't look back, and has no open case for a key, holds none of that key's
events and takes 8 bytes for it. So 100,000 such keys took 11 MB with one check, and 52 MB with 50.
A check that looks back takes about 0.5 KB for every live key, even one that never triggers it, and
keeps its own copy of what it needs of that key's past.

Clearing a key costs the logarithm of the number of keys, and doesn't go through those that stay.
With a limit of 60 seconds, 500,000 clients who came one a second and were each answered took under
a second and 2 MB. The table of keys keeps the room that it needed at its fullest.

### Leftovers

Settled cases and old events can still take memory in a monitor's undecided keys, and in an audit's
checks that look back or have an open case for the key. `finish` frees all of it, and so does
closing, retiring or clearing the key, or settling the last case of a check that doesn't look back.
A monitor's key that has a verdict holds only its witness.

- **The latest few settled cases or obligations keep their events, with no time limit.** They're
  freed in batches as the key has more events, so a silent key keeps them long after their windows
  have closed. That's up to 7 events for "every request is answered within five seconds", 15 with no
  deadline, and more for a larger rule. A monitor of that rule took 750 MB for 10,000 clients who
  each had six requests answered, with 10 KB in each event. A key with many open obligations, or
  many events in its windows, has larger batches, in proportion to those.
- **A wait with a deadline stays until it's met, or its deadline passes,** even if its case or
  obligation was settled some other way. It takes about 1 KB, and holds the event that began it.
  Take "eventually an answer within 30 days, or eventually a refusal within 30 days", and 500,000
  requests that are each answered at once. An audit took 440 MB if one case was always open, or if
  the rule also looked back, and a monitor took 490 MB. One `eventually` of either condition stays
  level. An `until` that's broken early waits in the same way, and any wait stays at least until its
  window opens. While one stays, even with no deadline, it goes on starting those inside it.
- **A look back holds the events that it could still cite.** With a window that starts late, that's
  each event that meets its goal or breaks its hold until it's old enough, at about 0.2 KB beside
  the event. After that it's just the latest goal or break, with the events that show it, unless
  those still wait on the future. A `once` lets that go when it leaves the window. A `since`, or a
  `once` whose window has no end, keeps it until a later one takes its place.

If your events are large, give the monitor or audit just the parts that its conditions and
witnesses need.

## What's proved

**It isn't proved that a verdict or a breach is right, or that none is missed.** That's only tested,
both in the engine that judges the rules and in the code that gives it events and passes its answers
on. So is whether a key's checks remember its past for as long as they should.

The proofs cover the bookkeeping: the clock, keys, reports and counts. They're about calls that
return without a panic, and were checked with the demos' types or with Ints. Below, an *alarm* is a
time at which the engine has asked to look at a key again, such as a deadline. That it asks at the
right times is only tested.

Of both a monitor and an audit:

- A new one has no keys, and `live_keys` lists just the live keys.
- `observe` and `advance` refuse a time exactly when it's before the clock, and then change nothing.
- After `observe`, the event's key is live. Every other key is just as `advance` would have left it.
- No alarm is skipped. `advance` leaves none from before the new time, and a key's earlier alarms
  are handled before it's given an event.
- `advance` starts no key. It changes only those with an alarm before the new time, apart from
  clearing an audit's idle keys.
- `retire` and `close` remove their key and its alarm, and leave every other key as it was.
- `finish` leaves the same keys live.
- Sorting a witness and removing its repeats loses no event or deadline, even where times or
  positions tie. Gathering the right ones is only tested.

Of a monitor:

- A verdict of satisfied or violated never changes while its key is live, and nor does its witness.
  `retire` and `close` return it as it was, and no other call forgets a key.
- `observe`, `advance` and `finish` report each key that reaches a verdict in the call exactly once,
  with the verdict that it now has, and report no other key.
- `observe` counts its event exactly once, unless the key then has a verdict.
- Each undecided key has its earliest alarm set. A key that's decided, retired or closed has none.
- `close` never answers undecided. `finish` gives each undecided key the verdict that `close` would
  have.

Of an audit:

- `Audit.new` fails exactly when a name is repeated, and `Audit.with_idle_limit` also when the limit
  isn't above zero, or a window that was found to look back doesn't end within it. Finding those
  windows in a rule is only tested. The counts start at 0, and the limit stays as it was given.
- For each check, after every call, opened equals kept plus breached plus dropped plus open, and
  only the count of open cases can fall. That count is the number of cases that the live keys hold.
- In each call, a check's count of breached cases rises by exactly the number of breaches that the
  call returns with its name.
- `observe` and `advance` never clear a key that isn't idle, so with no limit they clear none. They
  drop no case, and every idle key that they leave has an open case.
- A key's idleness runs from its latest accepted event.
- An event starts its key afresh, at position 0 and after every other key, exactly when the key was
  idle or wasn't live. Any other event has the key's next position. That `live_keys` and ties follow
  this order of keys is only tested.
- `close`, `retire` and `open_cases` return none exactly when the key isn't live, and then change
  nothing. Which cases `retire` and `open_cases` list is only tested.
- `close` leaves its key no open case, and `finish` leaves none at all. That they judge those cases,
  and don't just drop them, is only tested.

## What's only tested

- That verdicts are right. After each call, with random rules and streams, they're compared with the
  slow three-valued evaluation in tests/model.tests, which is itself checked on hand-worked cases.
- That a witness is genuine, cites a reason that's true of its key's whole history, and is the same
  as if its key had been alone. The first two are also checked with compactions forced, on rules
  that are drawn to be merged.
- That merging keeps each value and what it cites, on random circuits with every choice of inputs.
- That reports come oldest first, and that ties and `finish` follow the order in which keys started.
- The bounds on memory. The engine's gates are counted for random rules, and for up to 70 kinds of
  open obligation. test/load.stet measures the process on long streams, wide windows, bursts and 40
  kinds of request, and test/bursts.stet on bursts that pass through a look back.
- That an event's cost doesn't grow with the windows. Compactions' work is counted for random rules,
  and test/wide_window.stet times one. The times and sizes under Costs were measured by hand, and no
  test holds them.
- That an audit opens the right cases, and reports each false one exactly once, in the call that
  settles it, and no other. tests/audit_agreement.tests compares its breaches, their order and
  dates, its lists and its counts with the slow evaluation after each call, and checks each witness
  as above, with and without an idle limit. engine/casebook.tests checks cases and witnesses with
  compactions forced.
- That a limit is refused for the first check that looks back further, and that one that's accepted
  changes no case's outcome or date. Random audits are compared with the same ones with no limit.
- That a check's breaches and counts are the same as if it were alone, and a key's breaches too.
  That's also tried with and without an idle limit.
- That an audit's memory doesn't grow with settled cases once their windows have closed, nor an
  event's cost with open ones. Gates are counted for random rules, and test/audit_load.stet measures
  the process on up to a million events. It also checks that cleared keys take no memory, and that
  clearing stays quick with 500,000 keys live.
- That a check that doesn't look back holds nothing between cases. That's tried on random rules, and
  test/audit_memory.stet measures the process with large events, far deadlines and 50 checks.

## What's checked at run time

The engine's indexes and internal assumptions are, and so are a window's bounds: a negative or
backwards window panics. engine/circuit.stet is the place to start reading the engine.
