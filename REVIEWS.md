# Reviews

## 2027-01-07, at 6e9b388

One small bug, in a witness. No verdict, breach, count or order was found to be wrong.

### What was tried

Everything ran in a separate program that added the package with `stet add`.

- About 8,400 random runs of audits and monitors, compared after each call with a new slow model:
  verdicts, breaches, their order, and an audit's counts, live keys and open cases. They had up to
  250 calls, many ties, six choices of idle limit, and times at both ends of Moment's range.
- About 970 random rules on 20,000 and 100,000 events, with narrow and 500 times wider windows,
  looking for time or memory that grows when it shouldn't. None did.
- 500,000 keys that tie, restart, are retired or are cleared, each in about 2 seconds or less. Rules
  with 500,000 parts or 100,000 levels. The largest window and limit. README.md's examples.

### Bug: a witness loses a deadline once an idle key has started afresh

Make an audit with an idle limit of 60 seconds, and one check that a request triggers:

```stet
any_of([
  eventually(holds(Kind.answer), within(90s)),
  always(holds(Kind.retry).implies(eventually(holds(Kind.answer), within(20s)))),
])
```

Ann requests at 0 and retries at 70. Advance to 100.

- **The right answer** is one breach, dated 90, that cites both events and two deadlines at 90: the
  request's and the retry's. The case is false only because both elapsed. README.md says that a
  search that fails cites the deadline that stopped it, and NOTES.md's rule 3 says that what's cited
  explains the breach.
- **The program** returns that breach with both events, but only the request's deadline. Nothing in
  the witness shows that the retry ran out of time.

It cites both deadlines if the retry is at 69 or 71, or if the limit is 70 seconds.

### For the owner to decide

README.md or NOTES.md names or allows each of these, so they aren't counted as bugs.

1. **The idle limit can make a false breach, or hide a real one, with no warning** (open question
   2). With a limit of 60 seconds, an order that's paid at 0 and shipped at 61 breaches
   `once(paid)`. One that's refunded at 0 and shipped at 61 keeps `negate(once(refunded))`. The
   false breach comes even if the key never left `live_keys`, because another check had a case open.
2. **The idle limit doesn't free a key whose case has no deadline** (open question 1). With
   `eventually(answer)` and a limit of 60 seconds, 500,000 unanswered clients who came one a second
   held over 600 MB. The ticket makes no such exception.
3. **Kept cases can hold memory until their deadline.** One key had 500,000 requests, one a second,
   each answered at once. With `any_of` two `eventually`s, for a refusal or an answer within 30
   days, no case stayed open, but it took about 480 MB more than one `eventually` of `any_of` the
   two conditions. That's 1 KB a case, where README.md says that a settled case "takes nothing of
   its own", and that only its opening event may be kept.
4. **Some nested rules grow with every event.** README.md's `always(always(all_of(…), within(1s)))`
   over ten kinds of unanswered request took 280 MB for 100,000 events of one key.
5. **Time can grow with the square of the number of checks,** if one event triggers them all and
   their deadlines differ. 1,000 unanswered requests took 0.6 s with 100 such checks, 3.9 s with 300
   and 34 s with 1,000. With 1,000 checks whose deadlines are equal, they took 1.7 s.
6. **A backwards window panics,** as in `between(5s, 0s)`, while a bad idle limit is an error. A
   program that reads its rules from settings has to check their windows itself.
