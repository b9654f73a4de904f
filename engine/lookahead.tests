import ./circuit { fixed }

type Step = open | close | feed(Bool) | feed_unknown | answer(pick: u8, value: Bool)

// A window covers the wires from `start`, and up to `end` once it has closed.
data PlainWindow { value: Wire<Char>, start: Int, end: Int? = none }

test "each window is the \"or\" of the wires that were fed while it was open" (steps: List<Step>) {
  var circuit = Circuit<Char>.new(), lookahead = Lookahead<Char>.new(:either)
  var windows = List<PlainWindow>(), closed = 0, fed = List<Bool?>(), unknown = List<(Int, Input)>()
  for step in steps {
    match step {
      :open => {
        value = lookahead.open(edit circuit, deadline_of(windows.size), Grounds<Char>.empty())
        windows.push(PlainWindow { value, start: fed.size })
      }
      :close => if closed < windows.size {
        if lookahead.next_deadline() == deadline_of(closed) {
          _ = lookahead.close_oldest(edit circuit)
        }

        windows[closed].end = fed.size
        closed += 1
      }
      :feed(value) => {
        lookahead.feed(edit circuit, fixed(value))
        fed.push(value)
      }
      :feed_unknown => {
        input = circuit.input(false)
        lookahead.feed(edit circuit, input.wire())
        unknown.push((fed.size, input))
        fed.push(none)
      }
      :answer(pick, value) => if not unknown.is_empty() {
        (at, input) = unknown.remove(Int(pick) % unknown.size)
        circuit.define(input, fixed(value))
        fed[at] = value
      }
    }

    for window in windows {
      covered = fed[window.start..(window.end else fed.size)]
      is_false = window.end is not none and covered.all(value => value == false)
      expect (circuit.value(window.value) == true) == covered.any(value => value == true)
      expect (circuit.value(window.value) == false) == is_false
    }
  }
}

fn deadline_of(window: Int) -> Moment { Moment.epoch() + window * 1s }
