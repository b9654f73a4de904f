# Reviews

## 2027-01-07, at 6e9b388

One small bug, in a witness. No verdict, breach, count or order was found to be wrong.

### What was tried

Everything ran in a separate program that added the package with `stet add`.

- About 8,400 random runs of audits and monitors, compared after each call with a new slow model:
  verdicts, breaches, their order, and an audit's counts, live keys and open cases. They had up to
  250 calls, many ties, six choices of idle limit, and times at both ends of Moment's range.
- About 970 random rules on 20,000 and 100,000 events, with narrow and 500 times wider windows,
  looking for time or memory that grows when it shouldn't. None did.
- 500,000 keys that tie, restart, are retired or are cleared, each in about 2 seconds or less. Rules
  with 500,000 parts or 100,000 levels. The largest window and limit. README.md's examples.

### Bug: a witness loses a deadline once an idle key has started afresh

Make an audit with an idle limit of 60 seconds, and one check that a request triggers:

```stet
any_of([
  eventually(holds(Kind.answer), within(90s)),
  always(holds(Kind.retry).implies(eventually(holds(Kind.answer), within(20s)))),
])
```

Ann requests at 0 and retries at 70. Advance to 100.

- **The right answer** is one breach, dated 90, that cites both events and two deadlines at 90: the
  request's and the retry's. The case is false only because both elapsed. README.md says that a
  search that fails cites the deadline that stopped it, and NOTES.md's rule 3 says that what's cited
  explains the breach.
- **The program** returns that breach with both events, but only the request's deadline. Nothing in
  the witness shows that the retry ran out of time.

It cites both deadlines if the retry is at 69 or 71, or if the limit is 70 seconds.

### For the owner to decide

README.md or NOTES.md names or allows each of these, so they aren't counted as bugs.

1. **The idle limit can make a false breach, or hide a real one, with no warning** (open question
   2). With a limit of 60 seconds, an order that's paid at 0 and shipped at 61 breaches
   `once(paid)`. One that's refunded at 0 and shipped at 61 keeps `negate(once(refunded))`. The
   false breach comes even if the key never left `live_keys`, because another check had a case open.
2. **The idle limit doesn't free a key whose case has no deadline** (open question 1). With
   `eventually(answer)` and a limit of 60 seconds, 500,000 unanswered clients who came one a second
   held over 600 MB. The ticket makes no such exception.
3. **Kept cases can hold memory until their deadline.** One key had 500,000 requests, one a second,
   each answered at once. With `any_of` two `eventually`s, for a refusal or an answer within 30
   days, no case stayed open, but it took about 480 MB more than one `eventually` of `any_of` the
   two conditions. That's 1 KB a case, where README.md says that a settled case "takes nothing of
   its own", and that only its opening event may be kept.
4. **Some nested rules grow with every event.** README.md's `always(always(all_of(…), within(1s)))`
   over ten kinds of unanswered request took 280 MB for 100,000 events of one key.
5. **Time can grow with the square of the number of checks,** if one event triggers them all and
   their deadlines differ. 1,000 unanswered requests took 0.6 s with 100 such checks, 3.9 s with 300
   and 34 s with 1,000. With 1,000 checks whose deadlines are equal, they took 1.7 s.
6. **A backwards window panics,** as in `between(5s, 0s)`, while a bad idle limit is an error. A
   program that reads its rules from settings has to check their windows itself.

## 2027-01-07, at 71eafca

One small bug, in memory. No verdict, breach, count or order was found to be wrong. The program is
the same as at the review above, so that one's bug is still open.

### What was tried

This review looked where that one didn't. It used separate programs that added the package.

- Answers on long streams: 5,200 random rules, each on 2,000 or 12,000 events of one key, with
  bursts, silences and up to 12,000 open cases. A new slow model gave the call and the date that
  should settle each case. 3 million breaches and 26,000 verdicts agreed with it. Every witness was
  genuine and within its size, and the 330,000 whose reasons were checked gave a true one.
- Copying an audit in mid-stream, and finishing either the copy or the original. The other one's
  answers didn't change.
- Memory as traffic changes: 800 random rules with an old case or obligation left open, and 400 with
  a burst from each key in turn. Time for 300 more, while up to 100,000 cases piled up and were then
  settled together. Nothing grew that shouldn't.
- Other callers: tuple and list keys, Int keys that differ only in their high bits, events that
  can't be copied or that hold a NaN, optional conditions, a condition or a function that holds a
  set of a million items, and odd names for checks. `stet release` of such a program passed.
- Large events, which found the bug.

### Bug: a live key holds the events of settled cases after their windows have closed

Make an audit with no idle limit, and README.md's one check: a request triggers
`eventually(holds(Kind.answer), within(5s))`. Give each event its own body of 10,000 bytes. 10,000
clients come in turn. Each makes 4 requests, and each request is answered a second later. After each
client, advance the clock by an hour. All 40,000 cases are kept, and none is open.

- **The right answer** is that none of those events is still held. README.md's Costs says that a
  settled case "takes nothing of its own", and that its opening event may be kept "until the rule's
  windows close". NOTES.md allows that only "while it's inside one of the rule's windows". The same
  10,000 live keys take 6 MB if their events meet no trigger.
- **The program** takes 857 MB, which is the size of every request and every answer. With 20,000
  clients it takes 1,709 MB. If no request is answered, so that all are breached, it takes 454 MB.
  With empty bodies it takes 49 MB.

It's bounded for each key: 5 requests each take 242 MB, and 100 take 857 MB again. Closing each key,
or an idle limit, brings it down to 1 MB. README.md's monitor of the same rule takes up to 757 MB.
This isn't item 3 above, where the deadlines were still to come.

### For the owner to decide

README.md names or allows each of these, so they aren't counted as bugs.

1. **One extra `any_of` can make a level rule grow with every event.** Take `all_of` 20 kinds of
   "a request is eventually answered", and 100,000 events of one key, each of which makes a random
   half of the requests. With no answers, `always` of that took under 1 MB. Excusing it by a
   shutdown, as in `always(any_of([…, eventually(shutdown)]))`, took 770 MB. With 5-second
   deadlines on the answers, and 50 events a second, that took 14 MB.
2. **Each live key takes memory for every check, even one that it never triggers.** 100,000 keys
   with one event each, and no case, took 56 MB with one check and 2,249 MB with 50. Costs says that
   each check keeps "what it needs of a key's past", but these checks don't look back.
