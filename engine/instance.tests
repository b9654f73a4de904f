import random

import ../rules { Rule }
import ../tests/model { Entry, History, Truth, truth_of }
import ../tests/samples { meets, random_gap, random_lasting_rule, random_odds, random_word }
import ./plan { plan_for }

fn Instance.advance(edit self, to: Moment) -> Verdict<Event> {
  while @next_alarm() is some(alarm) and alarm < to {
    verdict = @wake()
    if verdict is not :undecided { return verdict }
  }

  :undecided
}

// Short streams seldom need a compaction, so this forces them.
test "an instance agrees with the model, whenever it's compacted" (seed: Int) {
  var rng = random.new(seed)
  for _ in 0..20 {
    rule = random_lasting_rule(edit rng)
    odds = random_odds(edit rng)
    plan = plan_for(rule)
    var instance = Instance<Text>.new(plan), verdict = Verdict<Text>.undecided
    var history = History { entries: [], now: Moment.epoch() }
    for _ in 0..rng.between(1, 30) {
      word = random_word(edit rng, odds)
      history.entries.push(Entry { at: history.now, word })
      verdict = instance.observe(plan, history.now, word, meets)
      expect truth_of(verdict) == history.truth(rule)
      if verdict is not :undecided { break }

      if rng.chance(0.3) { instance.compact() }
      history.now += random_gap(edit rng)
      verdict = instance.advance(history.now)
      expect truth_of(verdict) == history.truth(rule)
      if verdict is not :undecided { break }
    }

    if verdict is :undecided { verdict = instance.close(history.now) }
    history.has_ended = true
    expect truth_of(verdict) == history.truth(rule)
  }
}
