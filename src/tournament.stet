// Every teacher gives a lesson to every pupil.
import random
import ./counts { Headcount }
import ./lesson { Lesson, opens_with, teach }
import ./opening { Opening }
import ./pupil { Character }
import ./radio { Distance, Percent, Sky }
import ./teacher { Habit }

pub data Entrant { name: Text, habits: Set<Habit> }

pub fn Entrant.recipe(self) -> Text {
  Habit.all.filter(habit => @habits.has(habit)).map(habit => "{habit.name}").join("+")
}

pub fn regulars() -> List<Entrant> {
  [
    Entrant { name: "Parrot", habits: Set.of([:repeat]) },
    Entrant { name: "Plodder", habits: Set.of([:plod]) },
    Entrant { name: "Pedant", habits: Set.of([:correct]) },
    Entrant { name: "Hare", habits: Set.of([:leap, :correct]) },
    Entrant { name: "Worrier", habits: Set.of([:repeat, :warn]) },
    Entrant { name: "Tutor", habits: Set.of([:plod, :triage]) },
  ]
}

// A pupil, and the static between it and Earth.
pub data Planet { character: Character, sky: Sky }

// Each planet depends only on the seed and its own position, so asking for more keeps the first.
pub fn discover_planets(
  count: Headcount,
  distance: Distance,
  static: Percent,
  seed: Int,
) -> List<Planet> {
  List.filled_by(count, index => {
    var rng = random.stream(seed, index)
    character = Character.drawn(edit rng)
    Planet { character, sky: Sky { distance, static, seed: rng.next() } }
  })
}

// One teacher's lessons, in the order of the planets.
pub data Standing { entrant: Entrant, lessons: List<Lesson> }

pub fn Standing.success_years(self) -> List<Int> {
  @lessons.filter_map(lesson => lesson.success_year())
}

// Lower is better: the fewest failures, and then the fewest years.
pub fn Standing.score(self) -> (Int, Int) {
  claim result.0 == @lessons.count(lesson => not lesson.has_succeeded())
  claim result.1 == @lessons.sum(lesson => lesson.success_year() else 0)

  years = @success_years()
  (@lessons.size - years.size, years.sum())
}

// Returns the standings, best first. Teachers who tie stay in the order that they entered.
pub fn compete(
  entrants: [Entrant],
  opening: Opening,
  planets: [Planet],
  max_years: Int,
) -> List<Standing> {
  claim is_permutation(result.map(standing => standing.entrant), entrants)
  claim every standing in result { has_faced(standing, planets) }
  claim every standing in result { has_taught_alone(standing, opening, planets, max_years) }
  claim every standing in result {
    every lesson in standing.lessons { opens_with(opening, lesson.years) }
  }

  claim every lower in 0..result.size {
    every higher in 0..lower { result[higher].score() <= result[lower].score() }
  }

  standings = entrants.map(entrant => tour(entrant, opening, planets, max_years))
  standings.sorted_by(standing => standing.score())
}

spec fn has_faced(standing: Standing, planets: [Planet]) -> Bool {
  standing.lessons.size == planets.size and every index, planet in planets {
    standing.lessons[index].sky == planet.sky
      and identical(standing.lessons[index].pupil, planet.character)
  }
}

// Each lesson comes from the teacher's own habits, the opening and that planet alone. `teach`
// starts with a new pupil, so nothing carries over from another teacher or another planet.
spec fn has_taught_alone(
  standing: Standing,
  opening: Opening,
  planets: [Planet],
  max_years: Int,
) -> Bool {
  standing.lessons.size == planets.size and every index, planet in planets {
    identical(
      standing.lessons[index],
      teach(standing.entrant.habits, opening, planet.character, planet.sky, max_years),
    )
  }
}

fn tour(entrant: Entrant, opening: Opening, planets: [Planet], max_years: Int) -> Standing {
  claim identical(result.entrant, entrant)
  claim has_faced(result, planets) and has_taught_alone(result, opening, planets, max_years)
  claim every lesson in result.lessons { opens_with(opening, lesson.years) }

  lessons =
    planets.map(planet => teach(entrant.habits, opening, planet.character, planet.sky, max_years))
  Standing { entrant, lessons }
}
