// The slow three-valued evaluation that SPEC.md asks the monitor to agree with. It reads a key's
// whole history each time, and shares nothing with the monitor but its public types.
import ../rules { Rule, Window }
import ../verdicts { Verdict }

// An event is a word, and a condition is a letter that the word may have.
pub data Entry { at: Moment, word: Text }

// More entries may come at `now` or later, unless the history has ended.
pub data History { entries: List<Entry>, now: Moment, has_ended: Bool = false }

pub type Truth = no | unknown | yes

fn both(a: Truth, b: Truth) -> Truth {
  if Int(a) < Int(b) { a } else { b }
}

fn either(a: Truth, b: Truth) -> Truth {
  if Int(a) > Int(b) { a } else { b }
}

table opposite(truth: Truth) -> Truth {
  :no      => :yes
  :unknown => :unknown
  :yes     => :no
}

pub fn truth_of<Event: Owned>(verdict: Verdict<Event>) -> Truth {
  match verdict {
    :undecided => :unknown
    :satisfied(_) => :yes
    :violated(_) => :no
  }
}

pub fn is_in(window: Window, gap: Duration) -> Bool {
  gap >= window.from and if window.to is some(to) { gap <= to } else { true }
}

// Returns the rule's value at each entry.
pub fn History.truths(self, rule: Rule<Char>) -> List<Truth> {
  all_yes = List.filled(@entries.size, Truth.yes)
  match rule {
    :holds(letter) => @entries.map(entry => {
      if entry.word.chars.has(letter) { Truth.yes } else { Truth.no }
    })
    :negate(inner) => @truths(inner).map(opposite)
    :all_of(parts) => {
      var total = all_yes
      for part in parts {
        for i, truth in @truths(part) { total[i] = both(total[i], truth) }
      }

      total
    }
    :any_of(parts) => @truths(:negate(:all_of(parts.map(part => Rule<Char>.negate(part)))))
    :always(inner, window) => @truths(:negate(:eventually(:negate(inner), window)))
    :eventually(goal, window) => @until(all_yes, @truths(goal), window)
    :until(hold, goal, window) => @until(@truths(hold), @truths(goal), window)
    :once(goal, window) => @since(all_yes, @truths(goal), window)
    :since(hold, goal, window) => @since(@truths(hold), @truths(goal), window)
  }
}

fn History.until(self, holds: [Truth], goals: [Truth], window: Window) -> List<Truth> {
  List.filled_by(@entries.size, start => {
    began = @entries[start].at
    var found = Truth.no, held = Truth.yes
    for i in start..@entries.size {
      if is_in(window, @entries[i].at - began) { found = either(found, both(held, goals[i])) }
      held = both(held, holds[i])
    }

    // Nothing is known about an entry that may yet come.
    is_over = @has_ended or (window.to is some(to) and @now - began > to)
    if is_over { found } else { either(found, both(held, :unknown)) }
  })
}

fn History.since(self, holds: [Truth], goals: [Truth], window: Window) -> List<Truth> {
  List.filled_by(@entries.size, start => {
    began = @entries[start].at
    var found = Truth.no, held = Truth.yes
    for i in reverse 0..=start {
      if is_in(window, began - @entries[i].at) { found = either(found, both(held, goals[i])) }
      held = both(held, holds[i])
    }

    found
  })
}

pub fn History.truth(self, rule: Rule<Char>) -> Truth { @truths(rule)[0] }

pub fn second(n: Int) -> Moment { Moment.epoch() + n * 1s }

// Reads a history such as "0a 3 5ab", where each entry is a second and a word.
pub fn entries_of(script: Str) -> List<Entry> {
  script.words().map(item => {
    word = item.trim_chars(digits)
    Entry { at: second(item.trim_suffix(word).to_int() else panic("no time in {item}")), word }
  })
}

const digits = ascii_set("0123456789")
