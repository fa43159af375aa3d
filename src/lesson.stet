// One teacher and one pupil, a year at a time. They share nothing but what crosses the sky.
import ./numbers { has_no_divisor, is_prime }
import ./opening { Opening }
import ./pupil { Character, Pupil }
import ./radio { Direction, Reception, Signal, Sky }
import ./replay { pupil_after, teacher_after }
import ./teacher { Habit, Teacher, with_rests }
import ./theory { Theory }

// A lesson has succeeded once this many discoveries have reached Earth.
pub const discoveries_needed = 3

// Each side hears first, and then sends. The theory is the pupil's, once it has heard.
pub data Year {
  earth_heard: Reception,
  earth_sent: Signal?,
  pupil_heard: Reception,
  pupil_sent: Signal?,
  theory: Theory?,
}

// A prime that the pupil found by itself, and the year in which it reached Earth.
pub data Discovery { prime: Int, year: Int }

pub type Lesson {
  pub readonly pupil: Character,
  pub readonly sky: Sky,
  pub readonly years: List<Year> = [],
  pub readonly discoveries: List<Discovery> = [],
}
  claim every now, year in @years { is_on_time(@sky, @years, now, year) }
  claim every discovery in @discoveries { is_earned(@sky, @years, discovery) }
  claim every later in 0..@discoveries.size {
    every earlier in 0..later { @discoveries[earlier].prime != @discoveries[later].prime }
  }

// Each side hears nothing until light has had time to cross, and from then on just what the other
// sent that long ago, unless that year had static.
spec fn is_on_time(sky: Sky, years: [Year], now: Int, year: Year) -> Bool {
  then = now - sky.distance
  if then < 0 {
    return year.pupil_heard is :silence and year.earth_heard is :silence
  }

  then < years.size
    and year.pupil_heard == sky.carry(:outbound, then, years[then].earth_sent)
    and year.earth_heard == sky.carry(:homeward, then, years[then].pupil_sent)
}

// It's a prime, the pupil sent it on purpose, Earth heard it, and Earth had never sent it.
spec fn is_earned(sky: Sky, years: [Year], discovery: Discovery) -> Bool {
  then = discovery.year - sky.distance
  0 <= then
    and discovery.year < years.size
    and has_no_divisor(discovery.prime)
    and years[then].pupil_sent == :example(discovery.prime)
    and years[then].theory is some(theory)
    and theory.is_right()
    and years[discovery.year].earth_heard == :clear(:example(discovery.prime))
    and every year in 0..=discovery.year { not mentions(years[year].earth_sent, discovery.prime) }
}

// If a prime was earned in this year, it was counted then, unless it already had been.
spec fn is_credited(sky: Sky, years: [Year], discoveries: [Discovery], year: Int) -> Bool {
  :clear(:example(prime)) = years[year].earth_heard else return true
  if is_earned(sky, years, Discovery { prime, year }) {
    any counted in discoveries { counted.prime == prime and counted.year <= year }
  } else {
    true
  }
}

spec fn mentions(sent: Signal?, number: Int) -> Bool {
  sent is some(:example(said) | :correction(said)) and said == number
}

// In the last of these years, Earth did just what a new teacher would, from what Earth had heard.
pub spec fn teacher_acted_alone(habits: Set<Habit>, opening: Opening, years: [Year]) -> Bool {
  years.last() is some(year)
    and teacher_after(habits, opening, years.map(each => each.earth_heard)) is some(turn)
    and turn.sent == year.earth_sent
}

// The same goes for what the pupil sent and believed.
pub spec fn pupil_acted_alone(character: Character, years: [Year]) -> Bool {
  years.last() is some(year)
    and pupil_after(character, years.map(each => each.pupil_heard)) is some(turn)
    and turn.sent == year.pupil_sent
    and identical(turn.pupil.theory, year.theory)
}

// Earth began with this opening, and sent nothing else until it was over or the lesson had ended.
pub spec fn opens_with(opening: Opening, years: [Year]) -> Bool {
  signals = with_rests(opening.primes)
  every now in 0..min(years.size, signals.size) { years[now].earth_sent == signals[now] }
}

// Runs a lesson until it succeeds, or `max_years` have passed. It starts in year 0, so a prime that
// reaches Earth in year `max_years` is still in time.
pub fn teach(
  habits: Set<Habit>,
  opening: Opening,
  character: Character,
  sky: Sky,
  max_years: Int,
) -> Lesson {
  claim identical(result.pupil, character) and result.sky == sky
  claim result.years.size <= max(max_years + 1, 0) and result.discoveries.size <= 3
  claim if result.success_year() is some(year) { year == result.years.size - 1 }
  claim opens_with(opening, result.years)

  // It's a failure only once every year in which it could have succeeded in time has been judged.
  claim result.has_succeeded() or every year in 0..=max_years { year < result.years.size }
  claim every year in 0..result.years.size {
    is_credited(sky, result.years, result.discoveries, year)
  }

  claim every now in 0..result.years.size {
    teacher_acted_alone(habits, opening, result.years[..now + 1])
  }

  claim every now in 0..result.years.size { pupil_acted_alone(character, result.years[..now + 1]) }

  var lesson = Lesson { pupil: character, sky }
  var teacher = Teacher(habits, opening), pupil = Pupil(character)
  while lesson.years.size <= max_years and not lesson.has_succeeded() {
    invariant teacher_after(habits, opening, lesson.years.map(each => each.earth_heard))
        is some(turn)
      and identical(turn.teacher, teacher)
    invariant pupil_after(character, lesson.years.map(each => each.pupil_heard)) is some(turn)
      and identical(turn.pupil, pupil)
    invariant every now in 0..lesson.years.size {
      teacher_acted_alone(habits, opening, lesson.years[..now + 1])
    }

    invariant every now in 0..lesson.years.size {
      pupil_acted_alone(character, lesson.years[..now + 1])
    }

    invariant every year in 0..lesson.years.size {
      is_credited(sky, lesson.years, lesson.discoveries, year)
    }

    invariant opens_with(opening, lesson.years)
    invariant if lesson.years.size <= with_rests(opening.primes).size {
      teacher.rest_of_opening() == with_rests(opening.primes)[lesson.years.size..]
    }

    earth_heard = lesson.arriving(:homeward)
    pupil_heard = lesson.arriving(:outbound)
    earth_sent = teacher.respond(earth_heard)
    pupil_sent = pupil.respond(pupil_heard)
    lesson.years.push(Year {
      earth_heard,
      earth_sent,
      pupil_heard,
      pupil_sent,
      theory: pupil.theory,
    })

    if lesson.new_discovery() is some(discovery) { lesson.discoveries.push(discovery) }
  }

  lesson
}

// What arrives in the year after those that have been recorded.
fn Lesson.arriving(self, direction: Direction) -> Reception {
  then = @years.size - @sky.distance
  if then < 0 { return :silence }
  @sky.carry(direction, then, @years[then].sent(direction))
}

pub fn Year.sent(self, direction: Direction) -> Signal? {
  match direction {
    :outbound => @earth_sent
    :homeward => @pupil_sent
  }
}

// Judges what Earth heard in the latest year.
fn Lesson.new_discovery(self) -> Discovery? {
  now = @years.size - 1
  :clear(:example(prime)) = (try @years.last()).earth_heard else return none

  // A pupil who believes in odd numbers sends plenty of primes, but only by luck.
  theory = try @years[now - @sky.distance].theory
  if not theory.is_right() or not is_prime(prime) { return none }
  if @years.any(year => year.earth_sent?.number() == prime) { return none }
  if @discoveries.any(earlier => earlier.prime == prime) { return none }
  Discovery { prime, year: now }
}

pub fn Lesson.has_succeeded(self) -> Bool {
  claim result == (@discoveries.size >= 3)

  @discoveries.size >= discoveries_needed
}

// The year in which Earth knew that it had succeeded. The first signal goes out in year 0.
pub fn Lesson.success_year(self) -> Int? {
  claim (result is not none) == @has_succeeded()
  claim if result is some(year) { year == @discoveries[2].year }

  @discoveries.get(discoveries_needed - 1)?.year
}

// The year in which the lesson ended, whether it succeeded or not.
pub fn Lesson.last_year(self) -> Int { @years.size - 1 }

// The year in which the pupil came to believe in the primes, with no exceptions.
pub fn Lesson.understood_year(self) -> Int? {
  @years.find_where(year => year.theory is some(theory) and theory.is_right())
}

pub fn Lesson.last_theory(self) -> Theory? { @years.last()?.theory }

pub fn Lesson.primes_found(self) -> List<Int> { @discoveries.map(discovery => discovery.prime) }

// Each theory that the pupil took up, with the year in which it did.
pub fn Lesson.changes_of_mind(self) -> List<(Int, Theory)> {
  var changes = List<(Int, Theory)>()
  for now, year in @years {
    theory = year.theory else continue
    if changes.last()?.1 != theory { changes.push((now, theory)) }
  }

  changes
}

// Says whether a correction arrived in this year that the pupil already agreed with.
pub fn Lesson.is_stale(self, now: Int) -> Bool {
  :clear(:correction(number)) = @years[now].pupil_heard else return false
  @years[now - 1].theory is some(held) and not held.includes(number)
}
