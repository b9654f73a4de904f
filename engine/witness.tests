import ../tests/model { second }
import ./circuit { neutral }
import ./grounds { Grounds }

// There are few of each, so that times and positions keep tying.
type Few = Int where 0 <= it <= 2

// An event, or the deadline that it set. A key that starts afresh uses its positions again.
data Drawn { at: Few, position: Few, deadline_after: Few? }

fn evidence_of(drawn: Drawn) -> Evidence<Char> {
  sighting = Frozen.of(Sighting { position: Int(drawn.position), at: second(drawn.at), event: 'e' })
  wait = drawn.deadline_after else return :event(sighting)
  :deadline(second(drawn.at + wait), sighting)
}

test "a witness has each of its grounds and causes exactly once, in order of time" (
  grounds: List<Drawn>,
  causes: List<Drawn>,
) {
  var circuit = Circuit<Evidence<Char>>.new(), wire = neutral<Evidence<Char>>(:both)
  for drawn in grounds {
    wire = circuit.pair(:both, wire, :fixed(true, Grounds.citing(evidence_of(drawn))))
  }

  evidence = witness_for(edit circuit, wire, second(4), causes.map(evidence_of)).evidence
  expect evidence.map(item => item.at()).is_sorted()
  expect evidence.size == Set.of(grounds + causes).size
  for drawn in grounds + causes { expect evidence.has(evidence_of(drawn)) }
}
