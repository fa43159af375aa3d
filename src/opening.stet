// The three primes with which Earth begins every lesson.
import ./numbers { has_no_divisor, is_prime }

const limit = 1000

pub type Opening { pub readonly primes: [Int; 3] }
  claim is_allowed(@primes)

spec fn is_allowed(numbers: [Int]) -> Bool {
  numbers.size == 3
    and numbers[0] < numbers[1] < numbers[2] < 1000
    and every number in numbers { has_no_divisor(number) }
}

pub type OpeningError =
  | not_three
  | unreadable(Text)  // not a whole number, or too long for an Int
  | too_large(Int)
  | not_prime(Int)
  | repeated(Int)
  | not_rising

pub fn OpeningError.message(self) -> LogLine {
  match self {
    :not_three => "must be three primes separated by commas, as in 2,3,5"
    :unreadable(word) => "{word} is not a prime below {limit}"
    :too_large(number) => "{number} is not below {limit}"
    :not_prime(number) => "{number} is not prime"
    :repeated(number) => "{number} is given more than once"
    :not_rising => "the primes must be in rising order"
  }
}

pub fn Opening.usual() -> Opening {
  claim result.primes == [3, 5, 7]

  Opening { primes: [3, 5, 7] }
}

pub fn Opening.new(numbers: [Int]) -> Opening {
  claim succeeds == is_allowed(numbers)
  claim if succeeds { result.primes[..] == numbers }

  [first, second, third] = numbers else fail OpeningError.not_three
  for number in numbers {
    // The limit comes first, since a huge prime would take long to test.
    if number >= limit { fail OpeningError.too_large(number) }
    if not is_prime(number) { fail OpeningError.not_prime(number) }
  }

  if first == second or first == third { fail OpeningError.repeated(first) }
  if second == third { fail OpeningError.repeated(second) }
  if not first < second < third { fail OpeningError.not_rising }
  Opening { primes: [first, second, third] }
}

pub fn Opening.wording(self) -> Text { @primes.map(prime => "{prime}").join(", ") }

// Reads an opening such as "2,3,5".
pub fn Opening.parse(text: Str) -> Opening {
  if text.count(",") != 2 { fail OpeningError.not_three }
  Opening(text.split(',').map(word => parse_number(word.trim())))
}

fn parse_number(word: Str) -> Int {
  if word.is_empty() { fail OpeningError.not_three }
  word.to_int() else fail OpeningError.unreadable(word)
}
