// Picks lessons out of a finished tournament, for --watch and --planet.
import system
import ./lesson { Lesson }
import ./recipe { is_same_name }
import ./tournament { Entrant, Standing }

// Which lessons to keep: one teacher's, by its name as it entered, and one planet's, from 1.
pub data Focus { teacher: Text?, planet: Int? }

pub type FocusError = unknown_teacher(known: List<Text>) | no_such_planet(planets: Int)

pub fn FocusError.message(self) -> LogLine {
  match self {
    :unknown_teacher(known) =>
      "--watch: no teacher has that name. Choose from {system.unquoted_line(known.join(", "))}"
    :no_such_planet(planets) => "--planet: must be from 1 to {planets}"
  }
}

// Reads the two options, and returns none if neither was given. The planet comes as it was typed,
// so that even a number too large for an Int is answered with the range.
pub fn focus(teacher: Text?, planet: Text?, entrants: [Entrant], planets: Int) -> Focus? {
  if teacher is none and planet is none { return none }
  var found = Focus { teacher: none, planet: none }
  if teacher is some(name) {
    entrant = entrants.first_where(each => is_same_name(each.name, name))
      else fail FocusError.unknown_teacher(entrants.map(each => each.name))
    found.teacher = entrant.name
  }

  if planet is some(digits) {
    number = digits.to_int() else fail FocusError.no_such_planet(planets)
    if not 1 <= number <= planets { fail FocusError.no_such_planet(planets) }
    found.planet = number
  }

  found
}

fn Focus.keeps(self, teacher: Entrant, planet: Int) -> Bool {
  (@teacher is none or @teacher == teacher.name) and (@planet is none or @planet == planet)
}

pub data Row { teacher: read Entrant, planet: Int, lesson: read Lesson }

// The kept lessons, in the standings' order and then by planet.
pub fn rows(standings: [Standing], focus: Focus) -> List<Row> {
  from standings

  var kept = List<Row>()
  for standing in standings {
    for index, lesson in standing.lessons {
      if focus.keeps(standing.entrant, index + 1) {
        kept.push(Row { teacher: standing.entrant, planet: index + 1, lesson })
      }
    }
  }

  kept
}

// The quickest lesson or, if all failed, the one with the most primes found. A tie goes to the
// earlier row.
pub fn to_show(kept: [Row]) -> Row? {
  var best: Row? = none
  for row in kept {
    if best is some(leader) and not is_better(row.lesson, leader.lesson) { continue }
    best = row
  }

  best
}

fn is_better(lesson: Lesson, other: Lesson) -> Bool {
  if lesson.success_year() is some(year) and other.success_year() is some(other_year) {
    return year < other_year
  }

  lesson.discoveries.size > other.discoveries.size
}
