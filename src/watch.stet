// Picks lessons out of a finished tournament: those to list, and the one to show.
import system
import ./lesson { Lesson }
import ./recipe { is_same_name }
import ./tournament { Entrant, Standing }

// Which lessons to keep: one teacher's, by its name as it entered, and one planet's, from 1.
// With neither, nothing is being watched, and every lesson is kept.
pub data Focus { teacher: Text? = none, planet: Int? = none }

pub fn Focus.is_watching(self) -> Bool { @teacher is not none or @planet is not none }

pub type UnknownTeacher { known: List<Text> }

pub fn UnknownTeacher.message(self) -> LogLine {
  "no teacher has that name. Choose from {system.unquoted_line(@known.join(", "))}"
}

pub type NoSuchPlanet { planets: Int }

pub fn NoSuchPlanet.message(self) -> LogLine { "must be from 1 to {@planets}" }

// Reads the two options. The planet comes as it was typed, so that even a number too large for an
// Int is answered with the range.
pub fn focus(teacher: Text?, planet: Text?, entrants: [Entrant], planets: Int) -> Focus {
  var found = Focus {}
  if teacher is some(name) {
    entrant = entrants.first_where(each => is_same_name(each.name, name))
      else fail UnknownTeacher { known: entrants.map(each => each.name) }
    found.teacher = entrant.name
  }

  if planet is some(digits) {
    number = digits.to_int() else fail NoSuchPlanet { planets }
    if not 1 <= number <= planets { fail NoSuchPlanet { planets } }
    found.planet = number
  }

  found
}

fn Focus.keeps(self, teacher: Entrant, planet: Int) -> Bool {
  (@teacher is none or @teacher == teacher.name) and (@planet is none or @planet == planet)
}

// A lesson, with its teacher's index in the standings and its planet's number.
pub data Row { teacher: read Entrant, place: Int, planet: Int, lesson: read Lesson }

// The kept lessons, in the standings' order and then by planet.
pub fn rows(standings: [Standing], focus: Focus) -> List<Row> {
  from standings

  // Each row has the very lesson that the standings counted, and is one that was asked for.
  claim every row in result {
    is_counted(row, standings) and is_wanted(focus, row.teacher, row.planet)
  }

  // None that was asked for is left out.
  claim every place, standing in standings {
    every index in 0..standing.lessons.size {
      if is_wanted(focus, standing.entrant, index + 1) {
        any row in result { row.place == place and row.planet == index + 1 }
      }
    }
  }

  claim every later in 0..result.size {
    every earlier in 0..later {
      comes_before(result[earlier].place, result[earlier].planet, result[later])
    }
  }

  var kept = List<Row>()
  for place, standing in standings {
    for index, lesson in standing.lessons {
      if focus.keeps(standing.entrant, index + 1) {
        kept.push(Row { teacher: standing.entrant, place, planet: index + 1, lesson })
      }
    }
  }

  kept
}

spec fn is_counted(row: Row, standings: [Standing]) -> Bool {
  0 <= row.place < standings.size
    and identical(row.teacher, standings[row.place].entrant)
    and 1 <= row.planet <= standings[row.place].lessons.size
    and identical(row.lesson, standings[row.place].lessons[row.planet - 1])
}

spec fn comes_before(place: Int, planet: Int, row: Row) -> Bool {
  place < row.place or place == row.place and planet < row.planet
}

spec fn is_wanted(focus: Focus, teacher: Entrant, planet: Int) -> Bool {
  if focus.teacher is some(name) and name != teacher.name { return false }
  (focus.planet else planet) == planet
}

// The lesson that the story and the cloth are of, which is the best of those kept. A failure is
// shown only to somebody who is watching.
pub fn to_show(standings: [Standing], focus: Focus) -> Row? {
  from standings

  // It's a lesson that the teacher named really gave, and one that was asked for.
  claim if result is some(shown) {
    is_counted(shown, standings)
      and is_wanted(focus, shown.teacher, shown.planet)
      and can_be_shown(focus, shown.lesson)
  }

  // If any lesson can be shown, one is, and no other outdoes it. A tie goes to the teacher who
  // stands higher, and then to the earlier planet.
  claim every place, standing in standings {
    every index, lesson in standing.lessons {
      if is_wanted(focus, standing.entrant, index + 1) and can_be_shown(focus, lesson) {
        result is some(shown)
          and not outdoes(lesson, shown.lesson)
          and (outdoes(shown.lesson, lesson) or not comes_before(place, index + 1, shown))
      }
    }
  }

  kept = rows(standings, focus)
  shown = kept[try find_best(kept)]
  if shown.lesson.has_succeeded() or focus.is_watching() { shown } else { none }
}

spec fn can_be_shown(focus: Focus, lesson: Lesson) -> Bool {
  lesson.success_year() is not none or focus.teacher is not none or focus.planet is not none
}

// The index of the quickest lesson or, if all failed, of the one with the most primes found. A tie
// goes to the earlier row.
fn find_best(kept: [Row]) -> Int? {
  claim (result is none) == kept.is_empty()
  claim if result is some(best) {
    0 <= best < kept.size
      and (every row in kept { not outdoes(row.lesson, kept[best].lesson) })
      and every earlier in kept[..best] { outdoes(kept[best].lesson, earlier.lesson) }
  }

  var best: Int? = none
  for index, row in kept {
    if best is some(leader) and not is_better(row.lesson, kept[leader].lesson) { continue }
    best = index
  }

  best
}

spec fn outdoes(lesson: Lesson, other: Lesson) -> Bool {
  match (lesson.success_year(), other.success_year()) {
    (some(year), some(other_year)) => year < other_year
    (some(_), none) => true
    (none, some(_)) => false
    (none, none) => lesson.discoveries.size > other.discoveries.size
  }
}

fn is_better(lesson: Lesson, other: Lesson) -> Bool {
  if lesson.success_year() is some(year) and other.success_year() is some(other_year) {
    return year < other_year
  }

  lesson.discoveries.size > other.discoveries.size
}

// Takes the teacher and the lesson of one row out of the standings, and frees the rest.
pub fn keep_only(take standings: List<Standing>, place: Int, planet: Int) -> (Entrant, Lesson) {
  claim identical(result.0, (old standings)[place].entrant)
  claim identical(result.1, (old standings)[place].lessons[planet - 1])

  var standing = standings.swap_remove(place)
  lesson = standing.lessons.swap_remove(planet - 1)
  (standing.entrant, lesson)
}
