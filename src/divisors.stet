// A table of the small primes, to divide by. A number's least divisor is a prime, so the search for
// it can pass over everything else that's below the table's limit.

// Numbers up to the square of this limit need only the table. A pupil's guesses stay below that for
// over 100,000 years. A larger table would be slow to build.
pub const small_primes = Divisors.below(1 << 17)

const full_turn: i128 = 1 << 64

// `step` is a full turn of a u64 divided by `value`, and rounded up.
type Divisor { value: Int, step: u64 }
  claim @value >= 2 and full_turn <= @value * @step < full_turn + @value

fn Divisor.new(value: Int) -> Divisor {
  require value >= 2
  claim result.value == value

  Divisor { value, step: u64.max_value() / u64(value) + 1 }
}

// Multiplying is several times quicker than dividing, so it goes first. A multiple's steps add up
// to whole turns, with no more left over than the multiple itself. Hardly any other number's do.
fn Divisor.divides(self, number: Int) -> Bool {
  require number >= 0
  claim result == (number % @value == 0)

  proof multiples_make_whole_turns(number, @value, @step)
  u64(number) *% @step <= u64(number) and number % @value == 0
}

proof fn multiples_make_whole_turns(number: Int, value: Int, step: Int) {
  require 0 <= number < full_turn, value >= 2, full_turn <= value * step < full_turn + value
  claim if number % value == 0 { (number * step) % full_turn <= number }

  if number % value == 0 {
    spec turns = number / value
    spec left_over = turns * (value * step - full_turn)
    prove 0 <= left_over <= number

    // Every `value` steps make one turn, and overshoot it by less than `value`.
    prove number * step == turns * full_turn + left_over
  }
}

pub type Divisors { rising: List<Divisor>, pub readonly limit: Int }
  claim @limit >= 2
  claim every divisor in @rising { divisor.value < @limit }
  claim every later in 0..@rising.size {
    every earlier in 0..later { @rising[earlier].value < @rising[later].value }
  }

  // No number below the limit has been passed over unless one of its divisors is listed.
  claim every number in 2..@limit {
    any divisor in @rising { number % divisor.value == 0 }
  }

fn Divisors.below(limit: Int) -> Divisors {
  var found = Divisors { rising: [], limit: 2 }
  while found.limit < limit { found.take_in_next() }
  found
}

fn Divisors.take_in_next(edit self) {
  if @least(@limit, @limit.isqrt()) is none { @rising.push(Divisor(@limit)) }
  @limit += 1
}

// The number's least divisor, from two up, unless that's above `most` or beyond the table.
pub fn Divisors.least(self, number: Int, most: Int) -> Int? {
  require number >= 0
  claim if result is some(found) { 2 <= found <= most and number % found == 0 }
  claim if result is some(found) {
    any divisor in @rising { divisor.value == found }
  }

  claim every smaller in 2..(result else min(most + 1, @limit)) { number % smaller != 0 }

  for divisor in @rising {
    if divisor.value > most { break }
    if divisor.divides(number) { return divisor.value }
  }

  none
}

// Anything more than the primes would only slow the search.
expect Divisors.below(20).rising.map(divisor => divisor.value) == [2, 3, 5, 7, 11, 13, 17, 19]
expect small_primes.rising.size == 12_251
