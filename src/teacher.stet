// A radio teacher, which is nothing but a set of habits.
//
// A teacher begins with the opening that it's given. After that it sings verses, to which each of
// its habits adds a phrase, and it breaks off for a year whenever it has a mistake to correct.
import ./miller_rabin
import ./numbers { fewest_rows, has_no_divisor, prime_after }
import ./opening { Opening }
import ./radio { Reception, Signal }

pub table Habit | description: Str {
  repeat        | "says its last three primes again, and then one more"
  plod          | "sends the next three primes"
  leap          | "rests a year, skips three primes, and sends the next three"
  warn          | "sends a square that nobody asked about: 9, 25, 49, 121 and so on"
  correct       | "corrects every wrong answer, however old"
  triage        | "corrects a wrong answer unless it has already corrected a subtler one"
}

// Each of these counts primes.
const opening_length = 3  // those that every lesson begins with
const phrase_length = 3   // those that `repeat` says again, and that `plod` and `leap` send
const leap_length = 3     // those that `leap` skips

pub type Teacher {
  habits: Set<Habit>,
  verse: List<Signal?>,     // what's left of it, where none is a year's rest
  recited: List<Int>,       // each prime that has been put in a verse, in order
  is_opening: Bool = true,  // the verse is still the opening, which nothing interrupts
  warned_root: Int = 2,     // the root of the latest square
  subtlest_rows: Int = 2,   // the greatest `fewest_rows` among the mistakes it has corrected
  // The latest example that it has sent, unless it has rested since.
  pub readonly run_end: ProofOnly<Int?> = proof_only(none),
}
  claim every planned in @verse { is_true(planned) }
  claim every prime in @recited { has_no_divisor(prime) }
  claim @warned_root >= 2
  // The rest of the verse passes over no prime, and ends where the next one will take up.
  claim is_gapless(@run_end, @verse)
  claim if run_end_after(@run_end, @verse) is some(prime) { @recited.last() == prime }
  claim ends_in_a_row(@recited)

pub spec fn is_true(sent: Signal?) -> Bool {
  match sent {
    none => true
    some(:example(number)) => has_no_divisor(number)
    some(:correction(number)) => not has_no_divisor(number)
  }
}

// A run of examples is broken by a year's rest, but not by a correction.
pub spec fn next_run_end(run_end: Int?, sent: Signal?) -> Int? {
  match sent {
    none => none
    some(:example(number)) => number
    some(:correction(_)) => run_end
  }
}

// A pupil concludes that the numbers between two examples in a run aren't prime.
pub spec fn skips_no_prime(run_end: Int?, sent: Signal?) -> Bool {
  if run_end is some(previous) and sent is some(:example(number)) {
    every between in previous + 1..number { not has_no_divisor(between) }
  } else {
    true
  }
}

spec fn run_end_after(run_end: Int?, verse: [Signal?]) -> Int? {
  if verse.size == 0 { return run_end }
  next_run_end(run_end_after(run_end, verse[..verse.size - 1]), verse[verse.size - 1])
}

spec fn is_gapless(run_end: Int?, verse: [Signal?]) -> Bool {
  if verse.size == 0 { return true }
  start = verse[..verse.size - 1]
  is_gapless(run_end, start)
    and skips_no_prime(run_end_after(run_end, start), verse[verse.size - 1])
}

// `repeat` says the last three primes again, so those must be neighbors, except in the opening.
spec fn ends_in_a_row(recited: [Int]) -> Bool {
  last = recited.size - 1
  last >= 2
    and recited[last - 2] < recited[last - 1] < recited[last]
    and (last - 1 < opening_length or are_neighbors(recited[last - 2], recited[last - 1]))
    and (last < opening_length or are_neighbors(recited[last - 1], recited[last]))
}

spec fn are_neighbors(lower: Int, upper: Int) -> Bool {
  lower < upper and every between in lower + 1..upper { not has_no_divisor(between) }
}

// What's left of a verse is still gapless once its first signal has gone.
proof fn send_first(run_end: Int?, verse: [Signal?]) {
  require is_gapless(run_end, verse)
  claim if verse.first() is some(first) {
    skips_no_prime(run_end, first)
      and is_gapless(next_run_end(run_end, first), verse[1..])
      and run_end_after(next_run_end(run_end, first), verse[1..]) == run_end_after(run_end, verse)
  }
}

// How these primes are sent: in order, with a year's rest wherever they pass over another.
pub spec fn with_rests(primes: [Int]) -> [Signal?] {
  prime = primes.last() else return []
  earlier = primes[..primes.size - 1]
  if earlier.last() is some(previous) and not are_neighbors(previous, prime) {
    with_rests(earlier) + [none, some(Signal.example(prime))]
  } else {
    with_rests(earlier) + [some(Signal.example(prime))]
  }
}

pub spec fn Teacher.rest_of_opening(self) -> [Signal?] {
  if @is_opening { @verse } else { [] }
}

pub fn Teacher.new(take habits: Set<Habit>, opening: Opening) -> Teacher {
  claim result.run_end is none
  claim result.rest_of_opening() == with_rests(opening.primes)

  var teacher = Teacher { habits, verse: [], recited: opening.primes[..] }
  teacher.say_last_primes(opening_length)
  teacher
}

// Lives through one year: takes in what arrives, and returns what it sends.
pub fn Teacher.respond(edit self, reception: Reception) -> Signal? {
  claim is_true(result) and skips_no_prime(old @run_end, result)
  claim @run_end == next_run_end(old @run_end, result)
  claim if (old self).rest_of_opening().first() is some(next) {
    result == next and @rest_of_opening() == (old self).rest_of_opening()[1..]
  }

  if @verse.is_empty() { @is_opening = false }
  if not @is_opening and @mistake_to_correct(reception) is some(mistake) {
    @subtlest_rows = max(@subtlest_rows, mistake.rows)
    return :correction(mistake.number)
  }

  if @verse.is_empty() { @compose_verse() }
  proof send_first(@run_end, @verse)
  sent = if @verse.is_empty() { none } else { @verse.remove(0) }
  @run_end = proof_only(next_run_end(@run_end, sent))
  sent
}

// A wrong answer. `rows` measures how subtle it is: 3 for 9 or 15, and 7 for 49 or 77.
data Mistake { number: Int, rows: Int }

fn Teacher.mistake_to_correct(self, reception: Reception) -> Mistake? {
  // Looking for a rectangle can be slow, most of all when there isn't one. So only a teacher who
  // might send it looks, and primes are let by first.
  threshold = try @rows_worth_correcting()
  :clear(:example(number)) = reception else return none
  if miller_rabin.seems_prime(number) { return none }

  rows = try fewest_rows(number)
  if rows >= threshold { Mistake { number, rows } } else { none }
}

// How subtle a mistake has to be for this teacher to correct it, or none if it never corrects.
fn Teacher.rows_worth_correcting(self) -> Int? {
  if @habits.has(:correct) { return 0 }
  if @habits.has(:triage) { @subtlest_rows } else { none }
}

fn Teacher.compose_verse(edit self) {
  if @habits.has(:warn) {
    @warned_root = prime_after(@warned_root)
    prove (@warned_root * @warned_root) % @warned_root == 0
    prove not has_no_divisor(@warned_root * @warned_root)
    @verse.push(:correction(@warned_root * @warned_root))
  }

  if @habits.has(:repeat) {
    @say_last_primes(phrase_length)
    @recite(1)
  }

  if @habits.has(:plod) { @recite(phrase_length) }

  if @habits.has(:leap) {
    // Without the rest, the pupil would conclude that the skipped primes aren't primes.
    @verse.push(none)
    @recite(phrase_length, skipping: leap_length)
  }
}

// Adds the last `count` primes that have been recited to the verse.
fn Teacher.say_last_primes(edit self, count: Int) {
  // `ends_in_a_row` vouches for no more than a phrase.
  proved require 0 < count <= phrase_length
  claim if (old @verse).is_empty() and @recited.size == count { @verse == with_rests(@recited) }

  first = @recited.size - count
  for at in first..@recited.size {
    // When this is the opening, the verse so far is just how its first primes are sent.
    invariant if (old @verse).is_empty() and first == 0 { @verse == with_rests(@recited[..at]) }
    invariant if run_end_after(@run_end, @verse) is some(latest) {
      latest == @recited[if at == first { @recited.size - 1 } else { at - 1 }]
    }

    // Only the opening may pass over primes. As in `leap`, a rest keeps the pupil from ruling those
    // out.
    is_in_opening = at < opening_length
    if is_in_opening and at > first and prime_after(@recited[at - 1]) < @recited[at] {
      @verse.push(none)
    }

    @verse.push(:example(@recited[at]))
  }
}

fn Teacher.recite(edit self, count: Int, skipping: Int = 0) {
  // Primes are skipped only after a rest, and then enough follow for `repeat` to say again.
  proved require skipping == 0 or count >= phrase_length and run_end_after(@run_end, @verse) is none

  var prime = @recited.last() else panic("the opening has been recited")
  for _ in 0..skipping { prime = prime_after(prime) }
  for done in 0..count {
    invariant if skipping == 0 or done > 0 { @recited.last() == prime }
    invariant if skipping == 0 { ends_in_a_row(@recited) }
    invariant every at in @recited.size - done + 1..@recited.size {
      are_neighbors(@recited[at - 1], @recited[at])
    }

    prime = prime_after(prime)
    @recited.push(prime)
    @verse.push(:example(prime))
  }
}
