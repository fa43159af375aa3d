// A lesson for the tests of the cloth to draw.
import ./tournament { Entrant, Triumph }

pub fn sample(
  seed: Int,
  distance: Int = 5,
  static: Int = 15,
  entrants: [Entrant]? = none,
) -> Triumph {
  planets = tournament.discover_planets(2, distance, static, seed)
  standings = tournament.compete(entrants else tournament.regulars(), planets, 200)
  tournament.quickest(standings) else panic("somebody should succeed")
}
