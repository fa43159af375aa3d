// The part of a lesson that goes on its cloth. A failed lesson can drag on for centuries after the
// last thing that's worth seeing.
import ./lesson { Discovery, Lesson, Year }
import ./radio { Sky }
import ./theory { Theory }

// After its last news, a failed lesson is shown for a round trip and this many years more.
const lingering_years = 10

// What's drawn year by year is given this in place of the lesson, so it can't draw the years that
// are left off.
pub type Excerpt { lesson: read Lesson, pub readonly years: [Year] }

pub fn Excerpt.new(lesson: Lesson) -> Excerpt {
  claim identical(result.lesson, lesson)
  claim result.years.size <= lesson.years.size
    and identical(result.years, lesson.years[..result.years.size])
  claim result.years.size
    == if lesson.has_succeeded() {
      lesson.years.size
    } else {
      min(lesson.years.size, last_news(lesson) + 2 * lesson.sky.distance + 10 + 1)
    }

  // No prime found is left off, and no change of theory.
  claim every discovery in lesson.discoveries { discovery.year < result.years.size }
  claim every later in result.years.size..lesson.years.size {
    result.years.last() is some(last) and lesson.years[later].theory == last.theory
  }

  if lesson.has_succeeded() { return Excerpt { lesson, years: lesson.years } }

  // Twice the distance may not fit in an Int.
  last = last_news(lesson) + 2 * i128(lesson.sky.distance) + lingering_years
  size = if last < lesson.years.size { Int(last) + 1 } else { lesson.years.size }
  Excerpt { lesson, years: lesson.years[..size] }
}

pub fn Excerpt.pupil_name(self) -> Str { @lesson.pupil.name }

pub fn Excerpt.sky(self) -> Sky { @lesson.sky }

pub fn Excerpt.changes_of_mind(self) -> List<(Int, Theory)> { @lesson.changes_of_mind() }

pub fn Excerpt.is_stale(self, now: Int) -> Bool { @lesson.is_stale(now) }

// The prime found that left the pupil in this year, if one did.
pub fn Excerpt.discovery_sent_in(self, year: Int) -> Discovery? {
  @lesson.discoveries.first_where(each => each.year - @lesson.sky.distance == year)
}

// The last year in which the theory changed or a prime found reached Earth, or 0 if there's none.
fn last_news(lesson: Lesson) -> Int {
  claim result == 0 or 0 < result < lesson.years.size and is_eventful(lesson, result)
  claim every later in result + 1..lesson.years.size { not is_eventful(lesson, later) }

  for now in reverse 1..lesson.years.size {
    if has_news(lesson, now) { return now }
  }

  0
}

spec fn is_eventful(lesson: Lesson, year: Int) -> Bool {
  (any discovery in lesson.discoveries { discovery.year == year })
    or lesson.years[year].theory != lesson.years[year - 1].theory
}

fn has_news(lesson: Lesson, now: Int) -> Bool {
  lesson.years[now].theory != lesson.years[now - 1].theory
    or lesson.discoveries.any(discovery => discovery.year == now)
}
