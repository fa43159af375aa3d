import ./opening { Opening }

fn kept(teacher: Text?, planet: Text?) -> List<Text> {
  entrants = recipe.field(["Zo\u{eb} B=warn"]).last_items(3)
  standings =
    tournament.compete(entrants, Opening.usual(), tournament.discover_planets(2, 5, 15, 8), 100)
  wanted = focus(teacher, planet, entrants, 2) else return []
  rows(standings, wanted).map(row => "{row.teacher.name} {row.planet} {row.lesson.pupil.name}")
}

expect kept("Worrier", none) == ["Worrier 1 Shodok", "Worrier 2 Mbewa"]
expect kept("Worrier", "1") == ["Worrier 1 Shodok"]

// Tutor entered after Worrier, but stands higher.
expect kept(none, "2") == ["Tutor 2 Mbewa", "Worrier 2 Mbewa", "Zo\u{eb} B 2 Mbewa"]
expect kept(" Zoe\u{308}\u{a0} B\u{200b}", "2") == ["Zo\u{eb} B 2 Mbewa"]
expect focus(none, none, [], 2) is none
