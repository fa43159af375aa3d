import ./opening { Opening }
import ./pupil { Character }
import ./tournament { Planet, compete, discover_planets, regulars, usual }

fn kept(teacher: Text?, planet: Text?) -> List<Text> {
  entrants = recipe.field(["Zo\u{eb} B=warn"]).last_items(3)
  standings = compete(entrants, Opening.usual(), discover_planets(2, 5, 15, 8), 100)
  wanted = focus(teacher, planet, entrants, 2)
  rows(standings, wanted).map(row => "{row.teacher.name} {row.planet} {row.lesson.pupil.name}")
}

expect kept("Worrier", none) == ["Worrier 1 Shodok", "Worrier 2 Mbewa"]
expect kept("Worrier", "1") == ["Worrier 1 Shodok"]

// Tutor entered after Worrier, but stands higher.
expect kept(none, "2") == ["Tutor 2 Mbewa", "Worrier 2 Mbewa", "Zo\u{eb} B 2 Mbewa"]
expect kept(" Zoe\u{308}\u{a0} B\u{200b}", "2") == ["Zo\u{eb} B 2 Mbewa"]
expect not focus(none, none, [], 2).is_watching()

test "the quickest lesson is credited to its own teacher" {
  standings = usual(regulars())
  best = to_show(standings, Focus {}) else panic("somebody should succeed")
  year = best.lesson.success_year() else panic("a failure isn't shown")
  expect year == standings.flat_map(standing => standing.success_years()).min()
  expect usual([best.teacher])[0].success_years().has(year)
}

expect to_show(usual(regulars(), static: 100), Focus {}) is none

test "a tie for quickest goes to the higher teacher, and then to the earlier planet" {
  planet = discover_planets(1, 5, 20, 1)[0]
  planets = ["First", "Second"].map(name => Planet {
    ..planet,
    character: Character { ..planet.character, name },
  })

  twins = ["Zed", "Abe"].map(name => Entrant { name, habits: Set.of([:plod]) })
  standings = compete(twins, Opening.usual(), planets, 150)
  years = standings.flat_map(standing => standing.success_years())
  expect years.size == 4 and years.min() == years.max()

  best = to_show(standings, Focus {}) else panic("they all succeeded")
  expect best.teacher.name == "Zed" and best.lesson.pupil.name == "First"
}
