// A lesson for the tests of the cloth to draw.
import ./tournament { Triumph }

pub fn sample(seed: Int, distance: Int = 5, static: Int = 15) -> Triumph {
  planets = tournament.discover_planets(2, distance, static, seed)
  standings = tournament.compete(tournament.regulars(), planets, 200)
  tournament.quickest(standings) else panic("somebody should succeed")
}
