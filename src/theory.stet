// What a pupil can believe about Earth's numbers: a rule, and a list of exceptions to it.
import ./miller_rabin
import ./numbers { has_no_divisor, is_prime, is_square }
import ./wording { in_words }

// `complexity` is how far-fetched the rule seems to an average pupil. Every rule has no end of
// members, so a pupil always has another guess to send.
pub table Rule | complexity: Int | wording: Str {
  counting     | 1               | "every number there is"
  odd          | 3               | "the odd numbers"
  waltz        | 7               | "odd numbers in waltz time: three beats and a rest"
  no_squares   | 9               | "odd numbers that aren't square"
  no_fives     | 10              | "odd numbers that can't be counted on whole hands"
  beside_sixes | 13              | "three, and the neighbors of the sixes"
  no_oblongs   | 18              | "numbers that won't make an oblong"
  shy_of_five  | 19              | "numbers that won't lie in two, three or five rows"
  shy_of_seven | 25              | "numbers that won't lie in seven rows or fewer"
  primes       | 31              | "the primes"
}

pub fn Rule.includes(self, number: Int) -> Bool {
  if number < 2 { return false }
  is_odd = number % 2 == 1
  match self {
    :counting => true
    :odd => is_odd
    :waltz => is_odd and number % 8 != 1
    :no_squares => is_odd and not is_square(number)
    :no_fives => is_odd and (number == 5 or number % 5 != 0)
    :beside_sixes => number == 3 or number % 6 is 1 | 5
    :no_oblongs => miller_rabin.seems_prime(if is_square(number) { number.isqrt() } else { number })
    :shy_of_five => needs_more_rows_than(5, number)
    :shy_of_seven => needs_more_rows_than(7, number)
    :primes => is_prime(number)
  }
}

fn needs_more_rows_than(limit: Int, number: Int) -> Bool {
  for rows in 2..=min(limit, number - 1) {
    if number % rows == 0 { return false }
  }

  true
}

// An exception is a number about which the pupil believes the opposite of what the rule says.
pub data Theory { rule: Rule, exceptions: Set<Int> = Set() }

pub fn Theory.includes(self, number: Int) -> Bool {
  @rule.includes(number) != @exceptions.has(number)
}

// Makes the theory agree with one fact, and changes nothing else that it says.
pub fn Theory.accept(edit self, number: Int, belongs: Bool) {
  claim @includes(number) == belongs and @rule == old @rule
  claim every other: Int {
    if other != number { @exceptions.has(other) == (old @exceptions).has(other) }
  }

  if @rule.includes(number) == belongs {
    @exceptions.swap_remove(number)
  } else {
    @exceptions.add(number)
  }
}

pub fn Theory.is_right(self) -> Bool {
  claim if result {
    every number: Int { @includes(number) == has_no_divisor(number) }
  }

  @rule is :primes and @exceptions.is_empty()
}

// The first number that the theory is wrong about, or none if it's right. The search starts at
// three, since two is mentioned only if an opening has it.
pub fn Theory.first_mistake(self) -> Int? {
  claim (result is none) == @is_right()
  claim if result is some(number) { @includes(number) != has_no_divisor(number) }
  claim if result is some(number) {
    every smaller in 3..number { @includes(smaller) == has_no_divisor(smaller) }
  }

  if @is_right() { return none }
  if @rule is :primes { return @exceptions.keys().min() }

  // Every other rule takes in no end of numbers that aren't prime, so this finds one.
  var number = 3
  while @includes(number) == is_prime(number) { number += 1 }
  number
}

// Words the exceptions, as in "except 9 and 15, but with 17". It's empty if there are none.
pub fn Theory.small_print(self) -> Text {
  exceptions = @exceptions.keys().sorted()
  left_out = exceptions.filter(number => @rule.includes(number))
  let_in = exceptions.filter(number => not @rule.includes(number))
  var clauses = List<Text>()
  if not left_out.is_empty() { clauses.push("except {in_words(left_out)}") }
  if not let_in.is_empty() { clauses.push("but with {in_words(let_in)}") }
  clauses.join(", ")
}

pub fn Theory.wording(self) -> Text {
  if @exceptions.is_empty() { "{@rule.wording}" } else { "{@rule.wording}, {@small_print()}" }
}
