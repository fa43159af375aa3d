import ./samples { sample }
import ./theory { Rule }

fn mismatches(year: Int, theory: Theory) -> Int {
  squares(year).count(square => pupil_look(square, year, theory) != our_look(square, year))
}

test "the halves match in just the years when the pupil is right" {
  lesson = sample(each(1..6), static: each(0, 40)).lesson
  for now, year in lesson.years {
    theory = year.theory else continue
    expect (mismatches(now, theory) == 0) == theory.is_right()
  }
}

test "a wrong theory shows even if it has learned every small square by heart" {
  var theory = Theory { rule: each(Rule.all.filter(rule => rule is not :primes)) }
  for number in repeat { theory.accept(number, is_prime(number)) }
  expect mismatches(each(0, 1), theory) == 1
}

test "the match gets better with the rule" {
  ladder: List<Rule> = [:odd, :beside_sixes, :shy_of_five, :shy_of_seven, :primes]
  counts = ladder.map(rule => mismatches(0, Theory { rule }) + mismatches(1, Theory { rule }))
  expect counts == [10, 8, 6, 4, 0]
}

test "the pupil makes a rosette of whatever it believes in" {
  nine = Square { number: 9, x: 0, y: 0, size: small }
  expect our_look(nine, 0).motif == :block(9)
  expect pupil_look(nine, 0, Theory { rule: :odd }).motif == :rosette(9)
  expect pupil_look(Square { ..nine, number: 17 }, 0, Theory { rule: :waltz }).motif == :block(17)
}

expect squares(0).sum(square => square.size * square.size)
  == (pattern_edge - sky_edge) * year_height
