// A rule's wording is all that the reader of a caption has, so these pin what each one means.
table first_members(rule: Rule) -> Str {
  :counting                                => "2 3 4 5 6 7 8 9 10 11"
  :odd                                     => "3 5 7 9 11 13 15 17 19 21"
  :waltz                                   => "3 5 7 11 13 15 19 21 23 27"
  :no_squares                              => "3 5 7 11 13 15 17 19 21 23"
  :no_fives                                => "3 5 7 9 11 13 17 19 21 23"
  :beside_sixes                            => "3 5 7 11 13 17 19 23 25 29"
  :no_oblongs                              => "2 3 4 5 7 9 11 13 17 19"
  :shy_of_five or :shy_of_seven or :primes => "2 3 5 7 11 13 17 19 23 29"
}

test "each rule begins as its wording says" {
  rule = each(Rule.all)
  var members = List<Text>()
  for number in 0..40 {
    if rule.includes(number) { members.push("{number}") }
  }

  expect members[..10].join(" ") == first_members(rule)
}

test "the near misses go wrong at 49 and 121" {
  expect Rule.shy_of_five.includes(49) and not Rule.shy_of_five.includes(35)
  expect Rule.shy_of_seven.includes(121) and not Rule.shy_of_seven.includes(119)
}

test "an oblong is a rectangle that's longer than it's wide" {
  for number in 2..3000 {
    var makes_one = false
    for rows in 2..number {
      if number % rows == 0 and rows < number / rows { makes_one = true }
    }

    expect Rule.no_oblongs.includes(number) == not makes_one
  }
}

test "a theory takes exceptions, and words them" {
  var theory = Theory { rule: :odd }
  expect theory.wording() == "the odd numbers"
  for number in [15, 4, 9, 21] { theory.accept(number, false) }
  theory.accept(2, true)
  expect theory.wording() == "the odd numbers, except 9, 15 and 21, but with 2"
  expect not theory.includes(9) and theory.includes(2) and theory.includes(25)
}

expect Theory { rule: :primes }.is_right()
expect not Theory { rule: :primes, exceptions: Set.of([9]) }.is_right()

expect Theory { rule: :odd }.first_mistake() == 9
expect Theory { rule: :odd, exceptions: Set.of([9]) }.first_mistake() == 15
expect Theory { rule: :shy_of_seven }.first_mistake() == 121
expect Theory { rule: :primes, exceptions: Set.of([15, 9, 21]) }.first_mistake() == 9
