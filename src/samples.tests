// Lessons for the tests of the cloth to draw.
import ./lesson { Lesson, teach }
import ./recipe
import ./tournament { Entrant }

pub data Sample { teacher: Entrant, lesson: Lesson }

// The quickest lesson of a small tournament.
pub fn sample(
  seed: Int,
  distance: Int = 5,
  static: Int = 15,
  entrants: [Entrant]? = none,
) -> Sample {
  planets = tournament.discover_planets(2, distance, static, seed)
  standings = tournament.compete(entrants else tournament.regulars(), planets, 200)
  best = tournament.quickest(standings) else panic("somebody should succeed")
  Sample { teacher: best.teacher, lesson: best.lesson }
}

// One lesson, which may fail.
pub fn attempt(seed: Int, distance: Int, static: Int, habits: Text, max_years: Int) -> Sample {
  teacher = recipe.field([habits]).last() else panic("it was just added")
  planet = tournament.discover_planets(1, distance, static, seed)[0]
  Sample { teacher, lesson: teach(teacher.habits, planet.character, planet.sky, max_years) }
}
