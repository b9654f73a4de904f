# Notes

## Open questions
- **Does each unanswered request count as an open obligation, for the bound on memory?** Not if it
  waits for the same thing as another with no deadline. Those are merged, however many kinds there
  are. But obligations that differ each count, and some deeply nested rules open a different one at
  nearly every event, so they grow until they're answered. README.md's Costs says which.
- **Should a witness be enough to check a verdict without the stream?** It isn't. Its size is bounded
  by the rule, and a goal that was met in time is cited without the event that opened its window,
  unless a condition cites that. The alternative is to cite the start of every search.
- **Is a rule judged at events, or at every instant?** At events. A key's rule starts at its first
  event, and `always` means "at each of the key's events". So `always(r, within(5s))` is satisfied
  by five seconds of silence, and silence can violate an `eventually`.
- **Does an answer that comes exactly at the deadline count?** Yes. Both ends of a window are
  included, and events may share a time. So a deadline has elapsed only once the clock is past it.
- **Is a key with a verdict still live?** Yes, until the caller retires or closes it. If the monitor
  forgot it unasked, the key's next event would start again and could give the opposite verdict.

## Rules that must always hold
1. A verdict of satisfied or violated is never taken back or changed.
2. After every call, each key's verdict is the one that slow three-valued evaluation of its whole
   history gives: never earlier, never later, and never different.
3. A verdict cites real events of its own key and deadlines that really elapsed, and they explain it.
4. What one key's events say never affects another key. Keys share only the clock.
5. A backdated event is refused, and changes nothing.
6. Memory grows with live keys, open obligations and events inside time windows, and never just
   with the length of the stream.

## Other rules
- Events at the same time keep the order in which they were observed. An answer that's observed
  before a request doesn't answer it, even if they share a time.
- Reports come in order of time. Deadlines that tie are in the order in which their keys started.
- A verdict that a deadline settles is dated at that deadline, however late the clock got there.
- `close` and `finish` treat a deadline that hasn't elapsed as one that can no longer be met. They
  cite the end of the stream in its place.
- After `finish`, events are still accepted. Live keys ignore them, and any other key starts afresh.
- The function that tests conditions may be skipped where its answer can't matter.
- The table of keys keeps the room that it needed at its fullest.
