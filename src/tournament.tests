import ./radio { Signal }

pub fn usual(entrants: [Entrant], static: Percent = 20, seed: Int = 1) -> List<Standing> {
  compete(entrants, Opening.usual(), discover_planets(4, 5, static, seed), 150)
}

test "every teacher meets the same pupils, and static in the same years" (seed: u8) {
  standings = usual(regulars(), seed: seed)
  for standing in standings {
    for index, lesson in standing.lessons {
      other = standings[0].lessons[index]
      expect lesson.pupil == other.pupil
      for now in 0..min(lesson.years.size, other.years.size) {
        a = lesson.years[now]
        b = other.years[now]
        expect (a.pupil_heard is :static) == (b.pupil_heard is :static)
        expect (a.earth_heard is :static) == (b.earth_heard is :static)
      }
    }
  }
}

test "every teacher has the same opening, even if an answer comes back before it's over" {
  opening = Opening([3, 7, 13])
  expected: List<Signal?> = [:example(3), none, :example(7), none, :example(13)]
  for standing in compete(regulars(), opening, discover_planets(4, 1, 0, 1), 50) {
    for lesson in standing.lessons {
      expect lesson.years[4].earth_heard is :clear(_)
      expect lesson.years[..5].map(year => year.earth_sent) == expected
    }
  }
}

test "a teacher does the same whoever else has entered" {
  for standing in usual(regulars()) {
    alone = usual([standing.entrant])[0]
    expect alone.lessons.map(lesson => lesson.years) == standing.lessons.map(lesson => lesson.years)
  }
}

test "teaching more pupils comes first, and then being quicker" {
  standings = usual(regulars(), static: each(0, 40, 70))
  for index in 1..standings.size {
    above = standings[index - 1].success_years()
    below = standings[index].success_years()
    expect above.size > below.size or above.size == below.size and above.sum() <= below.sum()
  }
}

expect discover_planets(9, 5, 10, 1)[..3] == discover_planets(3, 5, 10, 1)
