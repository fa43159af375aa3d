// Lessons for the tests of the cloth to draw, and openings for generated tests.
import ./lesson { Lesson, teach }
import ./numbers { is_prime }
import ./opening { Opening }
import ./recipe
import ./tournament { Entrant }
import ./watch

pub data Sample { teacher: Entrant, lesson: Lesson }

// The quickest lesson of a small tournament.
pub fn sample(
  seed: Int,
  distance: Int = 5,
  static: Int = 15,
  entrants: [Entrant]? = none,
  opening: Opening = Opening.usual(),
) -> Sample {
  planets = tournament.discover_planets(2, distance, static, seed)
  standings = tournament.compete(entrants else tournament.regulars(), opening, planets, 200)
  best = watch.to_show(standings, watch.Focus {}) else panic("somebody should succeed")
  Sample { teacher: best.teacher, lesson: best.lesson }
}

// One lesson, which may fail.
pub fn attempt(seed: Int, distance: Int, static: Int, habits: Text, max_years: Int) -> Sample {
  teacher = recipe.field([habits]).last() else panic("it was just added")
  planet = tournament.discover_planets(1, distance, static, seed)[0]
  Sample {
    teacher,
    lesson: teach(teacher.habits, Opening.usual(), planet.character, planet.sky, max_years),
  }
}

// Each field says how many primes to pass over before the next of an opening. Every opening can be
// drawn, and a skip that's too long wraps around.
pub data Draw { first: u8, second: u8, third: u8 }

pub fn Draw.opening(self) -> Opening {
  primes = List.filled_by(1000, number => number).filter(number => is_prime(number))
  first = Int(@first) % (primes.size - 2)
  second = first + 1 + Int(@second) % (primes.size - 2 - first)
  third = second + 1 + Int(@third) % (primes.size - 1 - second)
  Opening([primes[first], primes[second], primes[third]]) catch _ { panic("they're allowed") }
}
