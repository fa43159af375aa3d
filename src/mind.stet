// How a pupil chooses what to believe: the simplest theory that fits all that it knows.
import ./theory { Rule, Theory }

// What one pupil finds simple. A theory costs its rule's complexity, plus the pupil's own prejudice
// against that rule, plus `exception_cost` for each exception.
pub data Taste { prejudices: Map<Rule, u8>, exception_cost: u8 }

pub fn Taste.cost(self, theory: Theory) -> Int {
  prejudice = @prejudices.get(theory.rule) else 0
  theory.rule.complexity + prejudice + @exception_cost * theory.exceptions.size
}

pub type Mind {
  pub readonly taste: Taste,
  pub readonly facts: Map<Int, Bool>,  // whether each number is one of Earth's
  pub readonly theories: List<Theory>,
}
  // There is a theory for each rule, and its exceptions are just the facts that the rule gets
  // wrong.
  claim @theories.size == Rule.all.size
  claim every index, theory in @theories { theory.rule == Rule.all[index] }
  claim every theory in @theories { is_patched(theory, @facts) }

spec fn is_patched(theory: Theory, facts: Map<Int, Bool>) -> Bool {
  every number: Int {
    theory.exceptions.has(number)
      == (facts.get(number) is some(belongs) and belongs != theory.rule.includes(number))
  }
}

pub fn Mind.new(take taste: Taste) -> Mind {
  claim result.facts.is_empty()

  Mind { taste, facts: Map(), theories: Rule.all.map(rule => Theory { rule }) }
}

pub fn Mind.learn(edit self, number: Int, belongs: Bool) {
  claim @facts.get(number) == belongs
  claim every other: Int {
    if other != number { @facts.get(other) == (old @facts).get(other) }
  }

  @facts[number] = belongs
  for edit theory in @theories { theory.accept(number, belongs) }
}

// A tie goes to the rule that's listed first.
pub fn Mind.belief(self) -> Theory {
  claim every number, belongs in @facts { result.includes(number) == belongs }
  claim every number in result.exceptions { @facts.has(number) }
  claim @theories.has(result)
  claim every rival in @theories { @taste.cost(result) <= @taste.cost(rival) }

  @theories.min_by(theory => @taste.cost(theory)) else panic("there is a theory for each rule")
}
