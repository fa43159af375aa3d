// Picks lessons out of a finished tournament, for --watch and --planet.
import system
import ./lesson { Lesson }
import ./recipe { is_same_name }
import ./tournament { Entrant, Standing }

// Which lessons to keep: one teacher's, by its name as it entered, and one planet's, from 1.
pub data Focus { teacher: Text?, planet: Int? }

pub type FocusError = unknown_teacher(known: List<Text>) | no_such_planet(planets: Int)

pub fn FocusError.message(self) -> LogLine {
  match self {
    :unknown_teacher(known) =>
      "--watch: no teacher has that name. Choose from {system.unquoted_line(known.join(", "))}"
    :no_such_planet(planets) => "--planet: must be from 1 to {planets}"
  }
}

// Reads the two options, and returns none if neither was given. The planet comes as it was typed,
// so that even a number too large for an Int is answered with the range.
pub fn focus(teacher: Text?, planet: Text?, entrants: [Entrant], planets: Int) -> Focus? {
  if teacher is none and planet is none { return none }
  var found = Focus { teacher: none, planet: none }
  if teacher is some(name) {
    entrant = entrants.first_where(each => is_same_name(each.name, name))
      else fail FocusError.unknown_teacher(entrants.map(each => each.name))
    found.teacher = entrant.name
  }

  if planet is some(digits) {
    number = digits.to_int() else fail FocusError.no_such_planet(planets)
    if not 1 <= number <= planets { fail FocusError.no_such_planet(planets) }
    found.planet = number
  }

  found
}

fn Focus.keeps(self, teacher: Entrant, planet: Int) -> Bool {
  (@teacher is none or @teacher == teacher.name) and (@planet is none or @planet == planet)
}

pub data Row { teacher: read Entrant, planet: Int, lesson: read Lesson }

// The kept lessons, in the standings' order and then by planet.
pub fn rows(standings: [Standing], focus: Focus) -> List<Row> {
  from standings

  // Each row has the very lesson that the standings counted, and is one that was asked for.
  claim every row in result {
    (any standing in standings { is_counted(row, standing) })
      and is_wanted(focus, row.teacher, row.planet)
  }

  // None that was asked for is left out.
  claim every standing in standings {
    every index in 0..standing.lessons.size {
      if is_wanted(focus, standing.entrant, index + 1) {
        any row in result { row.planet == index + 1 and is_counted(row, standing) }
      }
    }
  }

  var kept = List<Row>()
  for standing in standings {
    for index, lesson in standing.lessons {
      if focus.keeps(standing.entrant, index + 1) {
        kept.push(Row { teacher: standing.entrant, planet: index + 1, lesson })
      }
    }
  }

  kept
}

spec fn is_counted(row: Row, standing: Standing) -> Bool {
  identical(row.teacher, standing.entrant)
    and 1 <= row.planet <= standing.lessons.size
    and identical(row.lesson, standing.lessons[row.planet - 1])
}

spec fn is_wanted(focus: Focus, teacher: Entrant, planet: Int) -> Bool {
  if focus.teacher is some(name) and name != teacher.name { return false }
  (focus.planet else planet) == planet
}

// The quickest lesson or, if all failed, the one with the most primes found. A tie goes to the
// earlier row.
pub fn to_show(kept: [Row]) -> Row? {
  claim (result is none) == kept.is_empty()
  claim if result is some(shown) {
    every row in kept { not outdoes(row.lesson, shown.lesson) }
  }

  claim if result is some(shown) {
    any place, row in kept {
      identical(shown, row)
        and every earlier in kept[..place] { outdoes(shown.lesson, earlier.lesson) }
    }
  }

  var best: Row? = none
  for row in kept {
    if best is some(leader) and not is_better(row.lesson, leader.lesson) { continue }
    best = row
  }

  best
}

spec fn outdoes(lesson: Lesson, other: Lesson) -> Bool {
  match (lesson.success_year(), other.success_year()) {
    (some(year), some(other_year)) => year < other_year
    (some(_), none) => true
    (none, some(_)) => false
    (none, none) => lesson.discoveries.size > other.discoveries.size
  }
}

fn is_better(lesson: Lesson, other: Lesson) -> Bool {
  if lesson.success_year() is some(year) and other.success_year() is some(other_year) {
    return year < other_year
  }

  lesson.discoveries.size > other.discoveries.size
}
