import ./rules { always, at_least, between, eventually, holds, negate, once, within }
import ./tests/model { second }
import ./tests/scripted { Note, cited_positions, describe, monitor_for, play }

// Every request is answered within five seconds.
fn answered() -> Rule<Char> {
  always(holds('r').implies(eventually(holds('a'), within(5s))))
}

// Writes each report as its key and its verdict.
fn described(reports: [Report<Note, Int>]) -> List<Text> {
  reports.map(report => "{report.key} {describe(report.verdict)}")
}

test "silence settles a deadline, but only once the clock is past it" {
  var monitor = monitor_for(answered())
  expect play(edit monitor, 1, "0r 5a 7r 8r 9x").is_empty()
  expect monitor.advance(second(12)).is_empty() and describe(monitor.verdict(1)) == "undecided"

  reports = monitor.advance(second(12) + 1us)
  expect reports.size == 1 and reports[0].key == 1 and monitor.verdict(1) == reports[0].verdict
  expect describe(monitor.verdict(1)) == "violated at 12: 7r, deadline 12 from 7r"
}

test "one key's event moves the clock for all, but answers only its own request" {
  var monitor = monitor_for(answered())
  _ = play(edit monitor, 1, "0r")
  _ = play(edit monitor, 2, "1r 2a")
  expect play(edit monitor, 2, "6x").map(report => report.key) == [1]
  expect describe(monitor.verdict(2)) == "undecided" and describe(monitor.verdict(3)) == "not live"
}

test "reports come in order of time, and then of when their keys started" {
  var monitor = monitor_for(answered())
  for key in [7, 3, 5] { _ = play(edit monitor, key, "0x") }
  _ = play(edit monitor, 5, "1r")
  for key in [3, 7] { _ = play(edit monitor, key, "2r") }
  expect monitor.advance(second(99)).map(report => report.key) == [5, 7, 3]
}

test "a verdict is reported once, and later events don't change it" {
  var monitor = monitor_for(answered())
  expect play(edit monitor, 1, "0r 6a 7r 20a").size == 1
  expect describe(monitor.verdict(1)) == "violated at 5: 0r, deadline 5 from 0r"
  expect monitor.now == second(20) and monitor.alarms.is_empty()
}

test "a backdated event or advance is refused, and changes nothing" {
  var monitor = monitor_for(answered())
  _ = play(edit monitor, 1, "3r")
  _ = monitor.advance(second(7))
  expect play(edit monitor, 1, "6a") fails Backdated { at: second(6), now: second(7) }
  expect play(edit monitor, 2, "6r") fails Backdated { at: second(6), now: second(7) }
  expect monitor.advance(second(7) - 1us) fails Backdated { .. }
  expect monitor.now == second(7) and monitor.verdict(2) is none
  expect "{Backdated { at: second(6), now: second(7) }}"
    == "1970-01-01T00:00:06.000Z is before the monitor's clock, which is at 1970-01-01T00:00:07.000Z"

  _ = monitor.advance(second(9))
  expect describe(monitor.verdict(1)) == "violated at 8: 3r, deadline 8 from 3r"
}

test "windows stay exact at the ends of time" {
  first = Moment.checked_from_micros(-(1 << 59)) else panic("that's the first Moment")
  last = Moment.checked_from_micros(1 << 59) else panic("that's the last Moment")
  note = Note { key: 1, word: "a" }

  var early = monitor_for(eventually(holds('a'), at_least(2s)))
  for at in [last - 1s, last] { expect early.observe(at, note).is_empty() }

  var waiting = monitor_for(eventually(holds('b'), within(2s)))
  expect waiting.observe(last - 1s, note).is_empty() and waiting.advance(last).is_empty()

  var longest = monitor_for(always(negate(once(holds('a'), between(last - first, last - first)))))
  for at in [first, last - 1us] { expect longest.observe(at, note).is_empty() }
  expect longest.observe(last, note) is [Report { verdict: :violated(_), .. }]
}

test "retiring a key drops its obligations, and its next event starts afresh" {
  var monitor = monitor_for(answered())
  _ = play(edit monitor, 1, "0r")
  expect describe(monitor.retire(1)) == "undecided" and monitor.retire(1) is none
  expect monitor.live_keys().is_empty() and monitor.alarms.is_empty()

  expect play(edit monitor, 1, "4r 8x").is_empty() and monitor.live_keys() == [1]
  _ = monitor.advance(second(10))
  expect describe(monitor.retire(1)) == "violated at 9: 4r, deadline 9 from 4r"
}

test "closing a key judges what's unfinished, and cites no deadline that hasn't elapsed" {
  var monitor = monitor_for(answered())
  _ = play(edit monitor, 1, "0r 1a")
  _ = play(edit monitor, 2, "2r 3r 7x")
  expect describe(monitor.close(1)) == "satisfied at 7: 0r, end 7"
  expect describe(monitor.close(2)) == "violated at 7: 2r, end 7"
  expect monitor.close(2) is none and monitor.live_keys().is_empty() and monitor.alarms.is_empty()
}

test "closing a key doesn't change the verdict that it has" {
  var monitor = monitor_for(answered())
  _ = play(edit monitor, 1, "0r 6a")
  expect describe(monitor.close(1)) == "violated at 5: 0r, deadline 5 from 0r"
}

test "finishing reports the undecided keys in the order that they started" {
  expect monitor_for(answered()).finish().is_empty()

  var monitor = monitor_for(answered())
  for key, script in ["0x", "0r", "6x", "6r"] { _ = play(edit monitor, key, script) }
  _ = monitor.retire(0)
  expect described(monitor.finish())
    == ["2 satisfied at 6: 6x, end 6", "3 violated at 6: 6r, end 6"]
}

test "a verdict from finish is the key's verdict, and a late event doesn't overturn it" {
  var monitor = monitor_for(answered())
  _ = play(edit monitor, 1, "0r")
  expect monitor.finish().map(report => describe(report.verdict)) == ["violated at 0: 0r, end 0"]
  expect play(edit monitor, 1, "1a").is_empty()
  expect monitor.finish().map(report => describe(report.verdict)) == []
  expect describe(monitor.verdict(1)) == "violated at 0: 0r, end 0" and monitor.alarms.is_empty()
}

test "a finished key keeps its verdict while others go on, and starts afresh once it's retired" {
  (ann, bo) = (1, 2)
  var monitor = monitor_for(answered())
  expect play(edit monitor, ann, "0r").is_empty()
  expect described(monitor.finish()) == ["1 violated at 0: 0r, end 0"]
  expect play(edit monitor, bo, "1r").is_empty() and play(edit monitor, ann, "1r").is_empty()
  expect described(monitor.advance(second(7))) == ["2 violated at 6: 1r, deadline 6 from 1r"]
  expect describe(monitor.retire(ann)) == "violated at 0: 0r, end 0"

  expect play(edit monitor, ann, "8r").is_empty()
  reports = monitor.advance(second(14))
  expect described(reports) == ["1 violated at 13: 8r, deadline 13 from 8r"]
  expect reports[0].verdict is :violated(witness) and cited_positions(witness) == [0, 0]
}
