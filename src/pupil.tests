import ./numbers { prime_after }

fn average_pupil() -> Pupil {
  Pupil(Character { name: "Test", taste: Taste { prejudices: Map(), exception_cost: 5 } })
}

fn Pupil.hear(edit self, examples: [Int]) -> List<Signal?> {
  var answers = List<Signal?>()
  for number in examples { answers.push(@respond(:clear(:example(number)))) }
  answers
}

fn Pupil.says(self) -> Text { @theory?.wording() else "nothing" }

test "Earth sends three, five, seven, and every planet answers nine" (seed: u64) {
  var rng = random.new(seed)
  var pupil = Pupil(Character.drawn(edit rng))
  expect pupil.hear([3, 5, 7]) == [none, none, :example(9)]
  expect pupil.says() == "the odd numbers"
}

test "a pupil who has heard nothing has no theory, and sends nothing" {
  var pupil = average_pupil()
  for _ in 0..10 {
    expect pupil.respond(each(Reception.silence, Reception.static)) is none
  }

  expect pupil.theory is none
}

test "a correction is an exception at first, and then a reason to think again" {
  var pupil = average_pupil()
  _ = pupil.hear([3, 5, 7])
  _ = pupil.respond(:clear(:correction(15)))
  expect pupil.says() == "the odd numbers, except 15"
  _ = pupil.respond(:clear(:correction(9)))
  _ = pupil.respond(:clear(:correction(21)))
  expect pupil.says() == "three, and the neighbors of the sixes"
}

test "a gap is evidence only in an unbroken run" {
  var unbroken = average_pupil(), broken = average_pupil()
  _ = unbroken.hear([7, 11])
  expect unbroken.mind.facts.get(9) == false

  _ = broken.hear([7])
  _ = broken.respond(each(Reception.silence, Reception.static))
  _ = broken.hear([11])
  expect broken.mind.facts.get(9) is none
}

test "every pupil gets there if it hears enough primes" (seed: u64) {
  var rng = random.new(seed), prime = 2
  var pupil = Pupil(Character.drawn(edit rng))
  for _ in 0..50 {
    prime = prime_after(prime)
    _ = pupil.hear([prime])
  }

  expect pupil.says() == "the primes"
}

// Works the answer out from scratch. The facts may be false, and may contradict each other.
test "a pupil believes the simplest theory that fits" (seed: u64, facts: List<(u8, Bool)>) {
  var rng = random.new(seed), latest = Map<Int, Bool>()
  taste = Character.drawn(edit rng).taste
  var mind = Mind(taste)
  for (number, belongs) in facts {
    mind.learn(number, belongs)
    latest[number] = belongs
  }

  costs = Rule.all.map(rule => {
    misfits = latest.count((number, belongs) => rule.includes(number) != belongs)
    rule.complexity + (taste.prejudices.get(rule) else 0) + misfits * taste.exception_cost
  })

  belief = mind.belief()
  expect Int(belief.rule) == costs.find_min_by(cost => cost)
  expect latest.all((number, belongs) => belief.includes(number) == belongs)
}
