# Notes

## Open questions
There are none.

## Rules that must always hold
1. A verdict of satisfied or violated is never taken back or changed.
2. After every call, each key's verdict is the one that slow three-valued evaluation of its whole
   history gives: never earlier, never later, and never different.
3. A verdict or a breach cites real events of its own key and deadlines that really elapsed, and
   they explain it. None is left out because another has the same time or position. A breach always
   cites its opening event.
4. What one key's events say never affects another key. Keys share only the clock.
5. A backdated event or advance is refused, and changes nothing.
6. Memory grows with live keys, open obligations, open cases and events inside time windows, and
   never just with the length of the stream or with settled cases, apart from the leftovers that
   README.md lists. A check that doesn't look back, and has no open case for a key, holds none of
   that key's events and takes next to no room for it.
7. In an audit, every case that turns out false is reported exactly once, by the very call that
   settles it, and no other case is ever reported.
8. For each check, after every call, opened equals kept plus breached plus dropped plus open, and
   only the count of open cases can fall.
9. Adding a check never changes another check's breaches or counts.
10. Only an idle key is ever cleared, and only an audit with an idle limit has idle keys. Until the
    audit is finished, a limit that it accepted never changes which cases are kept or breached, or
    their dates.

## Other rules
- A rule is judged at events, and not at every instant. So five seconds of silence satisfy
  `always(r, within(5s))`, if `r` was true at the event before them.
- Events may share a time, and then keep the order in which they were observed. An answer that's
  observed before a request doesn't answer it.
- A verdict or a breach that a deadline settles is dated at that deadline, however late the clock
  got there.
- `close` and `finish` treat a deadline that hasn't elapsed as one that can no longer be met. They
  cite the end of the stream in its place.
- After `finish`, a key that isn't live can still start, as can one that has since been closed,
  retired or cleared.
- The function that tests conditions may be skipped where its answer can't matter.

In an audit:
- There may be no checks.
- Names are compared exactly. `RepeatedName` gives the name whose repeat comes first.
- `UnusableLimit` gives the limit that was refused.
- `observe` and `advance` settle the deadlines that have elapsed before they clear idle keys. No
  other call clears a key.
- Two open cases of one check can have the same position, if their key started afresh between them.
