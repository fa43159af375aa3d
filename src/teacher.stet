// A radio teacher, which is nothing but a set of habits.
//
// Every teacher opens with three, five, seven. After that it sings verses, to which each of its
// habits adds a phrase, and it breaks off for a year whenever it has a mistake to correct.
import ./numbers { fewest_rows, has_no_divisor, prime_after }
import ./radio { Reception, Signal }

pub table Habit | description: Str {
  repeat        | "says its last three primes again, and then one more"
  plod          | "sends the next three primes"
  leap          | "rests a year, skips three primes, and sends the next three"
  warn          | "sends a square that nobody asked about: 9, 25, 49, 121 and so on"
  correct       | "corrects every wrong answer, however old"
  triage        | "corrects a wrong answer unless it has already corrected a subtler one"
}

const opening: List<Int> = [3, 5, 7]
const phrase_length = 3
const leap_length = 3

pub type Teacher {
  habits: Set<Habit>,
  verse: List<Signal?>,    // what's left of it, where none is a year's rest
  recited: List<Int>,      // each prime that has been put in a verse, in order
  warned_root: Int = 2,    // the root of the latest square
  subtlest_rows: Int = 2,  // the greatest `fewest_rows` among the mistakes it has corrected
}
  claim every planned in @verse { is_true(planned) }
  claim every prime in @recited { has_no_divisor(prime) }
  claim @warned_root >= 2

pub spec fn is_true(sent: Signal?) -> Bool {
  match sent {
    none => true
    some(:example(number)) => has_no_divisor(number)
    some(:correction(number)) => not has_no_divisor(number)
  }
}

pub fn Teacher.new(take habits: Set<Habit>) -> Teacher {
  Teacher { habits, verse: opening.map(prime => some(Signal.example(prime))), recited: opening }
}

// Lives through one year: takes in what arrives, and returns what it sends.
pub fn Teacher.respond(edit self, reception: Reception) -> Signal? {
  claim is_true(result)

  if reception is :clear(:example(guess))
      and fewest_rows(guess) is some(rows)
      and @would_correct(rows) {
    @subtlest_rows = max(@subtlest_rows, rows)
    return :correction(guess)
  }

  if @verse.is_empty() { @compose_verse() }
  if @verse.is_empty() { none } else { @verse.remove(0) }
}

// `rows` measures how subtle the mistake is: 3 for 9 or 15, and 7 for 49 or 77.
fn Teacher.would_correct(self, rows: Int) -> Bool {
  @habits.has(:correct) or @habits.has(:triage) and rows >= @subtlest_rows
}

fn Teacher.compose_verse(edit self) {
  if @habits.has(:warn) {
    @warned_root = prime_after(@warned_root)
    @verse.push(:correction(@warned_root * @warned_root))
  }

  if @habits.has(:repeat) {
    for prime in @recited.last_items(phrase_length) { @verse.push(:example(prime)) }
    @recite(1)
  }

  if @habits.has(:plod) { @recite(phrase_length) }

  if @habits.has(:leap) {
    // Without the rest, the pupil would conclude that the skipped primes aren't primes.
    @verse.push(none)
    @recite(phrase_length, skipping: leap_length)
  }
}

fn Teacher.recite(edit self, count: Int, skipping: Int = 0) {
  var prime = @recited.last() else panic("the opening has been recited")
  for _ in 0..skipping { prime = prime_after(prime) }
  for _ in 0..count {
    prime = prime_after(prime)
    @recited.push(prime)
    @verse.push(:example(prime))
  }
}
