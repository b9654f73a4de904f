# monitors

This Stet package checks timed rules over a stream of events, such as "every request is answered
within five seconds". You give it your own events one at a time, each with its time. It sorts them
by *key*, such as a client, an order or a robot, and judges each key separately. Each answer comes
with a *witness*, which lists the events and deadlines that show why.

There are two ways to use it:

- A **monitor** gives each key one verdict for one rule: satisfied, violated or undecided. Choose it
  when the first violation is all that matters, as when it stops a robot.
- An **[audit](#audits)** reports every breach of several named rules, and counts how often each was
  kept. Choose it when a key goes on after a breach.

The package uses no ports and never reads a clock. Its answers are tested against a slow, plain
evaluation of the rules, and its bookkeeping is [proved](#whats-proved).

## A first monitor

Make a program, and add this folder to it. You can use any scope in place of `acme`.

```sh
stet new watcher tool empty
cd watcher
stet add PATH/TO/THIS/FOLDER acme/monitors
```

Put this in src/main.stet:

```stet
import acme/monitors { Monitor }
import acme/monitors/rules { always, eventually, holds, within }

type Kind = request | answer

data Message { client: Text, kind: Kind }

fn is_kind(message: Message, kind: Kind) -> Bool { message.kind == kind }
fn client_of(message: Message) -> Text { message.client }

fn main() {
  // Every request is answered within five seconds.
  rule = always(holds(Kind.request).implies(eventually(holds(Kind.answer), within(5s))))
  var monitor = Monitor.new(rule, is_kind, client_of)

  start = Moment.epoch()
  _ = monitor.observe(start, Message { client: "ann", kind: :request })
  _ = monitor.observe(start + 1s, Message { client: "bo", kind: :request })
  _ = monitor.observe(start + 2s, Message { client: "ann", kind: :answer })

  for report in monitor.advance(start + 10s) {
    if report.verdict is :violated(witness) {
      Console.print("{report.key} had no answer by {witness.decided_at - start}")
    }
  }
}
```

`stet run src/main.stet` then prints this. Ann stays undecided, since she may ask again.

```text
bo had no answer by 6s
```

The example drops the reports from `observe`, but a real program should read them, since any event
can move the clock past another key's deadline. demo/main.stet does that, and prints its witnesses.
Run it from this folder with `stet run demo/main.stet`.

## Rules

A rule is built from *conditions*, which are values of your own type that your function tests
against an event. A rule is true or false at an event, and a key's verdict is its value at that
key's first event. So most rules for a monitor begin with `always`.

| Rule | It's true at an event if |
|-|-|
| `holds(condition)` | your function says that the event meets the condition |
| `negate(r)`, `all_of([…])`, `any_of([…])`, `a.implies(b)` | as in Boolean logic |
| `always(r)` | `r` is true at this event and every later one |
| `eventually(r)` | `r` is true at this event or a later one |
| `until(hold, goal)` | `goal` is true at this event or a later one, and `hold` at each event from this one until just before that |
| `once(r)` | `r` was true at this event or an earlier one |
| `since(hold, goal)` | `goal` was true at this event or an earlier one, and `hold` at each event after that, including this one |

The last five can take a *window* as their last argument: `within(5s)`, `between(1s, 5s)` or
`at_least(1s)`. It says how far from this event to look for `r` or `goal`, and includes both ends.
Any rule can go inside any other. A rule *looks back* if it has a `once` or a `since`.

## A monitor's calls

A key is *live* from its first event until you retire or close it.

| Call | What it does |
|-|-|
| `observe(at, event)` | Moves the clock to `at`, and gives the event to its key. Returns the new verdicts, for any key. |
| `advance(to)` | Moves the clock during silence, and returns the new verdicts. A deadline elapses once the clock is past it. |
| `verdict(key)` | Returns the key's verdict, or none if it isn't live. |
| `live_keys()` | Lists the live keys. |
| `retire(key)` | Forgets a key, and returns its verdict so far. Its next event would start it afresh. |
| `close(key)` | Says that a key has had its last event, and retires it with a final verdict. An `eventually` or `until` that's still waiting is false, and an unbroken `always` is true. |
| `finish()` | Ends the stream, and returns a final verdict for each key that was undecided. The keys stay live with their verdicts. |

Verdicts are reported oldest first, and ties go by the order in which keys started. `observe` and
`advance` fail with `Backdated` for a time before the clock. A key with a verdict ignores further
events, but stays live. So retire it as you handle its report, unless it may have more events.

A witness lists events, elapsed deadlines and perhaps the end of the stream, in order of time. Each
event has a *position*, which counts its key's events from 0. verdicts.stet has the types.

## Audits

An audit has a list of *checks*. Each has a name, a rule, and a *trigger*, which is a condition.
Each event that meets the trigger opens a *case*, which asks whether the rule is true at that event,
given the key's whole history. So a check's rule needs no `always` around it. Leave the trigger out
to check every event. A case is open until it's kept or breached, and a breach ends only its own
case.

```stet
import acme/monitors/audits { Audit, Check }
import acme/monitors/rules { eventually, holds, within }

type Kind = request | answer

data Message { client: Text, kind: Kind }

fn is_kind(message: Message, kind: Kind) -> Bool { message.kind == kind }
fn client_of(message: Message) -> Text { message.client }

fn main() {
  rule = eventually(holds(Kind.answer), within(5s))
  reply = Check { name: "reply", trigger: Kind.request, rule }
  var audit = Audit.new([reply], is_kind, client_of)

  start = Moment.epoch()
  var breaches = audit.observe(start, Message { client: "ann", kind: :request })
  breaches += audit.observe(start + 1s, Message { client: "ann", kind: :request })
  breaches += audit.observe(start + 10s, Message { client: "ann", kind: :request })
  breaches += audit.observe(start + 12s, Message { client: "ann", kind: :answer })
  breaches += audit.finish()

  for breach in breaches {
    (asked, due) = (breach.opened_by.at - start, breach.witness.decided_at - start)
    Console.print("{breach.check}: {breach.key} asked at {asked}, and had no answer by {due}")
  }

  if audit.counts("reply") is some(counts) {
    Console.print("{counts.kept} of {counts.opened} answered in time")
  }
}
```

It prints this, and is also in demo/audit.stet:

```text
reply: ann asked at 0s, and had no answer by 5s
reply: ann asked at 1s, and had no answer by 6s
1 of 3 answered in time
```

| Call | What it does |
|-|-|
| `observe(at, event)`, `advance(to)` | Move the clock as a monitor's do, or fail with `Backdated`. They return the new breaches, for any key, and clear [idle keys](#idle-keys) away if there's a limit. |
| `counts(name)` | Returns how many of a check's cases were `opened`, `kept`, `breached` and `dropped`, and how many are `open`, or none for an unknown name. It covers forgotten keys too. |
| `live_keys()` | Lists the live keys in the order that they started. A key starts at its first event, even one that meets no trigger. |
| `open_cases(key)` | Lists a key's open cases, each with its `check` and the event that it was `opened_by`. |
| `close(key)` | Settles a key's open cases as a monitor's `close` would, returns the breaches, and forgets the key. |
| `retire(key)` | Forgets a key, and returns its open cases unjudged. They count as dropped. |
| `finish()` | Settles every open case as `close` would, and returns the breaches. The keys stay live, and ignore further events. |

`Audit.new` fails with `RepeatedName` if two checks have the same name. For a key that isn't live,
`open_cases`, `close` and `retire` return none and change nothing.

A breach has its `key`, its `check`'s name, the event that it was `opened_by`, and a `witness`,
which always cites that event. Breaches come oldest first. Ties go by the order in which keys
started, then the order of the opening events, and then that of the checks. Open cases are listed in
that order.

### Idle keys

An audit from `Audit.new` never forgets a key unasked, so close or retire each one after its last
event. If your keys just fall silent, give the audit an idle limit instead. Monitors have none.

```stet
var audit = Audit.with_idle_limit([reply], is_kind, client_of, 60s)
```

A key is *idle* once the clock is more than the limit past its latest event. Every accepted event
counts, even one that meets no trigger, or that a finished key ignores. `observe` and `advance`
clear idle keys away, and `observe` does so before it gives the event to its key. A cleared key is
forgotten and takes no memory, but the counts still cover it. Its next event starts it afresh, at
position 0 and last in the order of keys.

- **A key isn't cleared while it has an open case,** so no case is dropped or cut short. It goes
  once its last case is settled. If its next event comes first, it still starts at position 0 and
  last in order, but each check that has an open case keeps its cases and its past. A case with no
  deadline, such as an unbroken `always`, can keep its key live until you close or retire it. So
  give your rules deadlines if you rely on the limit to bound memory.
- **The limit has to cover every look back,** since a cleared key's past is gone. The window of each
  `once` and `since`, anywhere in a rule, has to end at or before the limit. Each window is judged
  alone, so nested ones don't add up, and those that look ahead don't count.

So until you call `finish`, a limit never changes which cases are kept or breached, or their dates.

`with_idle_limit` fails with `UnusableLimit` for a limit of zero or less, then as `Audit.new` does,
and then with `ShortLimit` if a check looks back too far. That gives the `limit`, the name of the
first such `check`, and the limit that it `needed`. That's the end of its longest look back, or none
if one of them has no end.

## Limits

**A negative or backwards window panics,** so check any window that you read from outside.

**A witness may not be enough to check an answer without the stream,** since its size is bounded by
the rule. A satisfied `always` doesn't cite each event that it covered. A search that fails cites
where it began, and the break, deadline or end of the stream that stopped it, if any. One that
succeeds cites only what it found, and not where it began or where its `hold` was true.

### Time

On average, an event's cost depends on the rules and on the cases that it settles, and not on how
full the windows are or how many cases are open. One machine took 0.4 µs an event for the monitor
above, 3 to 10 µs for five nested operators, and 2 to 6 µs for an audit. Setting a key's next
deadline, or clearing the key, costs the logarithm of the number of keys, and doesn't go through the
others.

**Time grows with the square of the number of checks that one event triggers, if their deadlines
differ.** 1,000 such checks and 1,000 unanswered requests take about 30 seconds.

### Memory

Memory grows with the live keys, with the events inside windows, and with open *waits*, such as each
request's wait for its answer. The table of keys keeps the room that it needed at its fullest.

| What's held | About how much it takes |
|-|-|
| A monitor's key that's waiting for a deadline | 2 KB |
| A monitor's key that has a verdict | Only its witness |
| Each open case, since cases are never merged | 0.4 KB, or 1.6 KB with a deadline |
| A check that doesn't look back, for each live key where it has no open case | 8 bytes, and no events |
| A check that looks back, for each live key, even one that never triggers it | 0.5 KB, and its own copy of what it needs of the key's past |

A monitor merges waits for the same thing that have no deadline, so a million unanswered requests
take the room of one. That room grows with the square of the number of kinds of request: `always`
over `all_of` 40 such rules stays under 2 MB, and 300 take about 40 MB.

**Some nested rules grow with nearly every event,** because waits that differ aren't merged. One
kind has an operator that keeps asking about another with a window or a hold, around several kinds
of unanswered request. For example, `always(always(all_of(…), within(1s)))` over ten kinds, 50 to a
window, grows by about 3 KB an event until they're answered. The other kind has an `all_of` inside
an `any_of` with another open wait, and events that meet ever new mixes of its parts. To bound such
a rule, give its innermost waits deadlines.

### Leftovers

Old events can stay in memory in a monitor's undecided keys, and in an audit's checks that look back
or have an open case for the key. So if your events are large, pass in just the parts that you need.
Finishing frees them all. So does closing, retiring or clearing the key, or settling the last case
of a check that doesn't look back.

- **The latest few settled cases or waits keep their events, with no time limit.** They're freed in
  batches as the key has more events, so a silent key keeps them. That's up to 7 events for the
  monitor above, 15 if it had no deadline, and more for a larger rule, or in proportion to a key's
  open waits and the events in its windows. With 10 KB events, 10,000 clients took 750 MB.
- **A wait with a deadline stays until it's met or its deadline passes,** even if it no longer
  matters. It takes about 1 KB, and holds the event that began it. So "eventually an answer within
  30 days, or eventually a refusal within 30 days" took up to 490 MB for 500,000 requests that were
  answered at once, while one `eventually` of either condition stays level. An `until` that's broken
  early waits in the same way, and any wait stays at least until its window opens. While one stays,
  even with no deadline, it goes on starting the waits inside it.
- **A look back holds the events that it could still cite.** If its window starts late, that's each
  event that meets its goal or breaks its hold until it's old enough, at about 0.2 KB beside the
  event. After that it's just the latest goal or break, with the events that show it, unless those
  still wait on the future. A `once` lets that go when it leaves the window. A `since`, or a `once`
  whose window has no end, keeps it until a later one takes its place.

## What's proved

**It isn't proved that a verdict or a breach is right, or that none is missed.** The proofs cover
the bookkeeping around those answers, for calls that return without a panic. They were checked with
the demos' types or with Ints. The package's own indexes and assumptions are checked as it runs.

For both monitors and audits:

- A time is refused exactly when it's before the clock, and then nothing changes.
- To every other key, an event is the same as silence until then. Retiring or closing a key leaves
  the others as they were. `live_keys` lists just the live keys, and `finish` leaves those the same.
- No deadline that a key has scheduled is skipped: it's handled once the clock is past it, and
  before that key's next event. Scheduling the right deadlines is only tested.
- Putting a witness in order loses no event or deadline. Gathering the right ones is only tested.

For a monitor:

- A verdict of satisfied or violated never changes while its key is live, and nor does its witness.
  Only `retire` and `close` forget a key, and they return that verdict as it was.
- `observe`, `advance` and `finish` report each key that reaches a verdict in the call exactly once,
  and report no other key.
- `close` never answers undecided, and `finish` gives each undecided key the verdict that `close`
  would have.

For an audit:

- Making one fails exactly when a name is repeated, or its idle limit isn't above zero or is shorter
  than a look back. Finding a rule's look backs is only tested.
- For each check, opened always equals kept plus breached plus dropped plus open, and only the count
  of open cases can fall. The count of breaches rises by just the number that a call returns.
- `observe` and `advance` clear only idle keys, drop no case, and leave no idle key unless it has an
  open case. An event starts its key afresh exactly when the key was idle or wasn't live.
- A check that was found not to look back holds no events for a key where it has no open case.
- `close` leaves its key no open case, and `finish` leaves none at all. That they judge those cases,
  and don't just drop them, is only tested.

## What's only tested

- **Verdicts and breaches are right, and come in the right call and order.** With random rules and
  streams, they're compared after each call with a slow evaluation of the whole history. So are an
  audit's counts, live keys and open cases.
- **Witnesses cite real events and deadlines,** and give a reason that's true.
- **Keys and checks don't affect each other's answers,** and an idle limit that's accepted changes
  no case's outcome or date. Random runs are compared with ones that have a single key, a single
  check or no limit.
- **Memory doesn't grow with the length of the stream,** or with settled cases and cleared keys,
  beyond what Limits allows. Nor does an event's cost grow with the windows or the open cases. The
  figures under Limits were measured by hand, and no test holds them.

## Working on the package

`stet prove` checks the proofs, and `stet test --scripts` runs all the tests. NOTES.md has the rules
that a change has to keep.

| Where | What's there |
|-|-|
| monitors.stet, audits.stet, rules.stet, verdicts.stet | These are the modules that users import. |
| audit/ | This has the rest of an audit: its checks, one key's cases, its counts and the terms of its claims. |
| engine/ | This judges rules, for both monitors and audits. Start with engine/circuit.stet. |
| tests/ | These tests check answers, and hold the slow models and random samples. Each module's own tests are beside it. |
| test/ | These scripts measure real memory and time, so each is built as a program. `stet test` runs them only with `--scripts`, and only from a folder of this name. |
