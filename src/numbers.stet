// What is true about numbers, whatever anybody believes.
import ./divisors { small_primes }

// The schoolbook definition, for claims.
pub spec fn has_no_divisor(number: Int) -> Bool {
  number >= 2 and every divisor in 2..number { number % divisor != 0 }
}

// Returns the fewest rows, two or more, that this many tiles can be laid in evenly. Returns none if
// they make no rectangle.
pub fn fewest_rows(number: Int) -> Int? {
  claim if result is some(rows) { 2 <= rows < number and number % rows == 0 }
  claim every divisor in 2..(result else number) { number % divisor != 0 }

  if number < 2 { return none }
  root = number.isqrt()
  if small_primes.least(number, root) is some(rows) { return rows }
  for rows in small_primes.limit..root + 1 {
    invariant every divisor in 2..min(rows, root + 1) { number % divisor != 0 }

    if number % rows == 0 { return rows }
  }

  prove every divisor in 2..number { number % divisor != 0 } by {
    divisors_come_in_pairs(number, divisor, root + 1)
  }

  none
}

// A divisor above the square root has a partner below it, so the search can stop there.
proof fn divisors_come_in_pairs(number: Int, divisor: Int, limit: Int) {
  require 2 <= divisor < number, limit >= 2, number < limit * limit
  claim if number % divisor == 0 and divisor >= limit {
    2 <= number / divisor < limit and number % (number / divisor) == 0
  }
}

pub fn is_prime(number: Int) -> Bool {
  claim result == has_no_divisor(number)

  // `warn` sends squares of primes, whose only divisor would be the last one tried.
  number >= 2 and not is_square(number) and fewest_rows(number) is none
}

pub fn prime_after(number: Int) -> Int {
  claim result > number and has_no_divisor(result)
  claim every between in number + 1..result { not has_no_divisor(between) }

  var candidate = number + 1
  while not is_prime(candidate) { candidate += 1 }

  candidate
}

pub fn is_square(number: Int) -> Bool { number >= 0 and number.isqrt().pow(2) == number }

test "the primes below fifty" {
  var primes = List<Int>()
  for number in -3..50 {
    if is_prime(number) { primes.push(number) }
  }

  expect primes == [2, 3, 5, 7, 11, 13, 17, 19, 23, 29, 31, 37, 41, 43, 47]
}

expect fewest_rows(9) == 3
expect fewest_rows(143) == 11
expect prime_after(7) == 11
expect prime_after(113) == 127
expect is_square(121) and not is_square(120)

// 131,071 is the last prime in the table, and 131,101 is the next.
test "the search for rows carries on past the end of the table" {
  rows = each(2, 131_063, 131_071, 131_101)
  for columns in [131_101, 2_147_483_647] { expect fewest_rows(rows * columns) == rows }
}
