// Finds the grounds of a wire that has a value, in a circuit that goes on being used.

part of circuit

// Returns the facts that a wire's value rests on. Where either operand would do, it's the first.
// Each gate on the way keeps its grounds, so wires that share a long chain go through it only once.
pub fn Circuit.explain<Fact: Owned + Copy>(edit self, wire: Wire<Fact>) -> List<Fact> {
  require @value(wire) is not none

  var path = List<Int>()
  if @explanation_of(wire) is :needs(start) { path.push(start) }
  while path.last() is some(id) {
    match take @try_explain(id) {
      :needs(operand) => path.push(operand)
      :done(result) => {
        @gates[id].logic = :explained(result)
        _ = path.pop()
      }
    }
  }

  :done(:fixed(_, grounds)) = @explanation_of(wire) else panic("an explained wire is fixed")
  grounds.facts()
}

fn Circuit.try_explain(edit self, id: Int) -> Progress<Fact> {
  :formula(formula) = @gates[id].logic else panic("only a formula has a value to explain")
  if @sole_operand(formula) is some(operand) { return @explanation_of(operand) }

  match (@explanation_of(formula.first), @explanation_of(formula.second)) {
    (:needs(operand), _) | (_, :needs(operand)) => :needs(operand)
    (:done(first), :done(second)) => :done(@build(Formula { ..formula, first, second }))
  }
}

fn Circuit.explanation_of(self, wire: Wire<Fact>) -> Progress<Fact> {
  :gate(id) = wire else return :done(wire)
  if @gates[id].logic is :explained(known) { :done(known) } else { :needs(id) }
}
