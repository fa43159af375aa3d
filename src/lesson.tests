import random
import ./mind { Taste }
import ./samples { Draw }

type NearDistance = Int where 1 <= it <= 20

data Setup { habits: List<Habit>, draw: Draw?, distance: NearDistance, static: u8, seed: u64 }

fn Setup.character(self) -> Character {
  var rng = random.new(@seed)
  Character.drawn(edit rng)
}

fn Setup.opening(self) -> Opening { @draw?.opening() else Opening.usual() }

fn Setup.run(self, max_years: Int = 120) -> Lesson {
  sky = Sky { distance: @distance, static: @static % 101, seed: @seed }
  teach(Set.of(@habits), @opening(), @character(), sky, max_years)
}

fn in_clear_sky(habits: [Habit], distance: Int, max_years: Int = 300) -> Lesson {
  character = Character { name: "Test", taste: Taste { prejudices: Map(), exception_cost: 5 } }
  teach(Set.of(habits), Opening.usual(), character, Sky { distance, static: 0, seed: 0 }, max_years)
}

test "nine comes back a round trip after seven, and is corrected that same year" {
  years = in_clear_sky([:plod, :correct], 5).years
  expect years[2].earth_sent == :example(7)
  expect years[7].pupil_sent == :example(9)
  expect years[..12].all(year => year.earth_heard is :silence)
  expect years[12].earth_heard == :clear(:example(9))
  expect years[12].earth_sent == :correction(9)
  expect years[17].pupil_heard == :clear(:correction(9))
}

test "a lesson ends in the year of its third discovery" {
  lesson = in_clear_sky([:plod], 5)
  expect lesson.discoveries.size == 3
  expect lesson.success_year() == lesson.years.size - 1
}

test "lucky primes don't count" {
  lesson = in_clear_sky([], 1)
  expect lesson.years.count(year => year.earth_heard is :clear(s) and is_prime(s.number())) > 3
  expect lesson.discoveries.is_empty() and lesson.years.size == 301
}

test "a pupil who understands hasn't succeeded until Earth hears so" {
  finish = in_clear_sky([:plod], 5).success_year() else panic("it should succeed")
  cut_short = in_clear_sky([:plod], 5, max_years: finish - 1)
  expect cut_short.years[finish - 1].theory?.is_right() == true
  expect cut_short.success_year() is none
}

test "a limit on the years fails just the lessons that would take longer" (
  setup: Setup,
  other: u8,
) {
  time = setup.run(max_years: 255).success_year() else return
  for limit in [time - 1, time, time + 1, Int(other)] {
    expect setup.run(max_years: limit).success_year()
      == if time <= limit { some(time) } else { none }
  }
}

test "each side, given only what it heard, does just the same again" (setup: Setup) {
  var teacher = Teacher(Set.of(setup.habits), setup.opening()), pupil = Pupil(setup.character())
  for year in setup.run().years {
    expect teacher.respond(year.earth_heard) == year.earth_sent
    expect pupil.respond(year.pupil_heard) == year.pupil_sent
    expect pupil.theory == year.theory
  }
}

test "a change of teacher can't be felt faster than light" (setup: Setup, others: List<Habit>) {
  a = setup.run().years
  b = Setup { ..setup, habits: others }.run().years
  var parted: Int? = none
  for now in 0..min(a.size, b.size) {
    if parted is none and a[now].earth_sent != b[now].earth_sent { parted = now }
    since = now - (parted else now)
    if since < setup.distance {
      expect a[now].pupil_sent == b[now].pupil_sent and a[now].theory == b[now].theory
    }

    if since < 2 * setup.distance { expect a[now].earth_heard == b[now].earth_heard }
  }
}

test "a pupil is never misled: each exception that it makes is true" (setup: Setup) {
  for year in setup.run().years {
    theory = year.theory else continue
    expect theory.exceptions.all(number => theory.includes(number) == is_prime(number))
  }
}
