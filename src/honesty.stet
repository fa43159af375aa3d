// For claims: the teacher's rules, the sky's and the pupil's together mean that no pupil is misled.
// The teacher and the pupil each have their own idea of an unbroken run, and this is where they
// meet.
import ./lesson { Lesson, Year, pupil_acted_alone, teach, teacher_acted_alone }
import ./numbers { has_no_divisor }
import ./opening { Opening }
import ./pupil { Character, Pupil }
import ./radio { Reception, Sky }
import ./replay { pupil_after, teacher_after }
import ./teacher { Habit, is_true, next_run_end, skips_no_prime }

pub proof fn no_pupil_is_misled(
  habits: Set<Habit>,
  opening: Opening,
  character: Character,
  sky: Sky,
  max_years: Int,
  now: Size,
) {
  spec lesson = teach(habits, opening, character, sky, max_years)

  require now < lesson.years.size

  claim is_honest(lesson.years, now)
  claim is_well_founded(lesson.years, now)

  prove every then in 0..lesson.years.size { is_honest(lesson.years, then) } by {
    teacher_is_honest(habits, opening, lesson.years, then + 1)
  }

  pupil_knows_only_truths(lesson, now + 1)
}

// What Earth sent in this year neither says nor implies anything false.
spec fn is_honest(years: [Year], now: Int) -> Bool {
  is_true(years[now].earth_sent) and skips_no_prime(run_end(years[..now]), years[now].earth_sent)
}

// The latest example that Earth sent in these years, unless it has rested since.
spec fn run_end(years: [Year]) -> Int? {
  year = years.last() else return none
  next_run_end(run_end(years[..years.size - 1]), year.earth_sent)
}

// The pupil's theory in this year is right about each exception that it makes, and about every
// number that it has heard by then. It has no theory only if it has heard none.
spec fn is_well_founded(years: [Year], now: Int) -> Bool {
  theory = years[now].theory
    else return every then in 0..=now { years[then].pupil_heard is not :clear(_) }

  (every number in theory.exceptions { theory.includes(number) == has_no_divisor(number) })
    and every then in 0..=now {
      if years[then].pupil_heard is :clear(signal) {
        theory.includes(signal.number()) == has_no_divisor(signal.number())
      }
    }
}

proof fn teacher_is_honest(habits: Set<Habit>, opening: Opening, years: [Year], count: Int) {
  require 0 <= count <= years.size
  require every now in 0..years.size { teacher_acted_alone(habits, opening, years[..now + 1]) }
  claim if teacher_after(habits, opening, years[..count].map(each => each.earth_heard))
      is some(turn) {
    turn.teacher.run_end == run_end(years[..count])
  }

  claim if count > 0 { is_honest(years, count - 1) }

  if count > 0 { teacher_is_honest(habits, opening, years, count - 1) }
}

// What's true of the pupil after the first `count` years.
spec fn knows_only_truths(pupil: Pupil, lesson: Lesson, count: Int) -> Bool {
  arrived = count - lesson.sky.distance
  (every number, belongs in pupil.mind.facts { belongs == has_no_divisor(number) })
    and (pupil.run_end is none
      or arrived >= 0 and pupil.run_end == run_end(lesson.years[..arrived]))
    and (if pupil.mind.facts.is_empty() {
      pupil.theory is none
    } else {
      pupil.theory is some(theory) and identical(theory, pupil.mind.belief())
    })
    and every then in 0..count {
      if lesson.years[then].pupil_heard is :clear(signal) { pupil.mind.facts.has(signal.number()) }
    }
}

proof fn pupil_knows_only_truths(lesson: Lesson, count: Int) {
  spec years = lesson.years

  require 0 <= count <= years.size
  require every now in 0..years.size { pupil_acted_alone(lesson.pupil, years[..now + 1]) }
  require every now in 0..years.size { is_honest(years, now) }

  claim if pupil_after(lesson.pupil, years[..count].map(each => each.pupil_heard)) is some(turn) {
    knows_only_truths(turn.pupil, lesson, count)
  }

  claim if count > 0 { is_well_founded(years, count - 1) }

  if count > 0 {
    pupil_knows_only_truths(lesson, count - 1)
    prove pupil_acted_alone(lesson.pupil, years[..count])
    spec tape = years[..count].map(each => each.pupil_heard)
    prove tape[..count - 1] == years[..count - 1].map(each => each.pupil_heard)
    if count > lesson.sky.distance { prove is_honest(years, count - 1 - lesson.sky.distance) }
    if pupil_after(lesson.pupil, tape) is some(turn) {
      prove knows_only_truths(turn.pupil, lesson, count)
      truths_make_a_sound_theory(turn.pupil, lesson, count - 1)
    }
  }
}

proof fn truths_make_a_sound_theory(pupil: Pupil, lesson: Lesson, now: Int) {
  require 0 <= now < lesson.years.size, knows_only_truths(pupil, lesson, now + 1)
  require identical(pupil.theory, lesson.years[now].theory)
  claim is_well_founded(lesson.years, now)
}
