# Notes

## Open questions
There are none.

## Rules that must always hold
1. A verdict of satisfied or violated is never taken back or changed.
2. After every call, each key's verdict is the one that slow three-valued evaluation of its whole
   history gives: never earlier, never later, and never different.
3. A verdict or a breach cites real events of its own key and deadlines that really elapsed, and
   they explain it. A breach always cites its opening event.
4. What one key's events say never affects another key. Keys share only the clock.
5. A backdated event or advance is refused, and changes nothing.
6. Memory grows with live keys, open obligations, open cases and events inside time windows, and
   never just with the length of the stream or with settled cases. Those may still take memory while
   their windows are open, and the latest few for longer, as README.md says under Leftovers.
7. In an audit, every case that turns out false is reported exactly once, by the very call that
   settles it, and no other case is ever reported.
8. For each check, after every call, opened equals kept plus breached plus dropped plus open, and
   only the count of open cases can fall.
9. Adding a check never changes another check's breaches or counts.
10. A key that isn't idle is never cleared. Only an audit with an idle limit has idle keys.
11. Until an audit is finished, an idle limit that it accepted never changes which cases are kept or
    breached, or their dates.
12. A check that doesn't look back, and has no open case for a key, holds none of that key's events
    and takes next to no room for it.
13. A witness never leaves out an event or a deadline because another has the same time or position.

## Other rules
- A rule is judged at events, and not at every instant. A monitor's rule starts at the key's first
  event, and `always` means "at each of the key's events". So `always(r, within(5s))` is satisfied
  by five seconds of silence, and silence can violate an `eventually`.
- An answer that comes exactly at the deadline counts. Both ends of a window are included, and
  events may share a time. So a deadline has elapsed only once the clock is past it.
- A key with a verdict stays live until the caller retires or closes it.
- Obligations that differ may each take memory. Those that wait for the same thing with no deadline
  are merged.
- A witness needn't be enough to check a verdict without the stream.
- Events at the same time keep the order in which they were observed. An answer that's observed
  before a request doesn't answer it, even if they share a time.
- A monitor's reports come in order of time. Deadlines that tie are in the order in which their keys
  started.
- A verdict or a breach that a deadline settles is dated at that deadline, however late the clock
  got there.
- `close` and `finish` treat a deadline that hasn't elapsed as one that can no longer be met. They
  cite the end of the stream in its place.
- After `finish`, events are still accepted. Live keys ignore them, and any other key starts afresh.
- The function that tests conditions may be skipped where its answer can't matter.
- The table of keys needn't shrink. It keeps the room that it needed at its fullest.

In an audit:
- Each event opens one case for each check whose trigger it meets. The case asks whether the rule is
  true at that event, given the key's whole history. A breach ends only its own case.
- Breaches come oldest first. Ties go by the order in which keys started, then the order of the
  opening events, then that of the checks. Live keys and open cases are listed in that order too.
- A key starts at its first event, even one that meets no trigger.
- Closing a key settles its open cases, and retiring it counts them as dropped. Both forget the key,
  but not its part of the counts. For a key that isn't live, they say so and change nothing.
- A key that `finish` has ended has no open cases. Once it's closed, retired or cleared, it can
  start afresh.
- A key is idle once the clock is more than the limit past its latest accepted event, even one that
  met no trigger or was ignored. A limit of zero or less is refused with an error that gives it.
- If a limit is too short for several of a check's windows, the error gives the longest. If one of
  them has no end, it says that instead.
- `observe` and `advance` settle the deadlines that have elapsed, and then clear each idle key that
  has no open case. Only then does `observe` give the event to its key. No other call clears a key.
- An idle key with an open case stays live. Its next event still starts it afresh, at position 0 and
  last in the order of keys, as rule 9 needs. Only the checks that have an open case carry on, with
  their cases and their past. So two open cases of one check can have the same position.
- A cleared key is forgotten as a retired one is, so its history begins again at its next event.
- Clearing doesn't go through the keys that stay, whether or not they're idle.
- A repeated name is refused with an error that gives it. Names are compared exactly. If several are
  repeated, the error gives the one whose repeat comes first. An audit may have no checks.
- Averaged over the stream, an event's cost doesn't grow with the number of open cases, apart from
  those that it settles.
