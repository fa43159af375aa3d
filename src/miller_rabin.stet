// A quick test for primes, for numbers that are too slow to try every divisor on. A pupil who is
// stuck on a near miss guesses higher every year, and soon reaches them. The pupil's rule about
// oblongs uses it to make those guesses, and a teacher uses it to pass over the ones that need no
// correction.
//
// It's exact for every Int, but that isn't proved here. So whatever judges a lesson, or says that a
// number is prime, uses numbers.is_prime.

// Each base, with the least number that isn't prime and passes for it and all the bases before it
// (OEIS A014233). No Int passes for all twelve.
const bases: List<(Int, Int?)> = [
  (2, 2047),
  (3, 1_373_653),
  (5, 25_326_001),
  (7, 3_215_031_751),
  (11, 2_152_302_898_747),
  (13, 3_474_749_660_383),
  (17, 341_550_071_728_321),
  (19, 341_550_071_728_321),
  (23, 3_825_123_056_546_413_051),
  (29, 3_825_123_056_546_413_051),
  (31, 3_825_123_056_546_413_051),
  (37, none),
]

pub fn seems_prime(number: Int) -> Bool {
  if number < 2 { return false }
  for (base, _) in bases {
    if number % base == 0 { return number == base }
  }

  for (base, first_impostor) in bases {
    if not passes(number, base) { return false }
    if first_impostor is some(limit) and number < limit { break }
  }

  true
}

// For an odd prime, base^(number - 1) is 1, and the only square roots of 1 are 1 and -1.
fn passes(number: Int, base: Int) -> Bool {
  var odd_part = number - 1, halvings = 0
  while odd_part % 2 == 0 {
    odd_part /= 2
    halvings += 1
  }

  var root = power_mod(base, odd_part, number)
  if root == 1 { return true }
  for _ in 0..halvings {
    if root == number - 1 { return true }
    root = product_mod(root, root, number)
  }

  false
}

fn power_mod(base: Int, exponent: Int, modulus: Int) -> Int {
  var power = 1, square = base, left = exponent
  while left > 0 {
    if left % 2 == 1 { power = product_mod(power, square, modulus) }
    square = product_mod(square, square, modulus)
    left /= 2
  }

  power
}

fn product_mod(a: Int, b: Int, modulus: Int) -> Int { Int(i128(a) * b % modulus) }
