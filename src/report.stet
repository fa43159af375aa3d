// The standings and the lessons, as text for a terminal.
import unicode
import ./excerpt { Excerpt }
import ./lesson { Lesson }
import ./teacher { Habit }
import ./tournament { Standing }
import ./watch { Focus, Row }
import ./wording { in_words, in_years }

pub fn habits_table() -> Text {
  var rows = List<List<Text>>()
  for habit in Habit.all { rows.push([habit.name, habit.description]) }
  unicode.format_table(rows, [])
}

pub fn standings_table(standings: [Standing]) -> Text {
  var rows: List<List<Text>> = [
    ["", "Teacher", "Habits", "Taught", "Mean years", "Quickest", "Stale corrections"],
  ]
  for standing in standings {
    rank = 1 + standings.count(other => other.score() < standing.score())
    years = standing.success_years()
    rows.push([
      "{rank}",
      standing.entrant.name,
      standing.entrant.recipe(),
      "{years.size}/{standing.lessons.size}",
      if years.is_empty() { "-" } else { (F64(years.sum()) / F64(years.size)).to_fixed(1) },
      year_or_dash(years.min()),
      stale_corrections(standing.lessons),
    ])
  }

  unicode.format_table(rows, [:right, :left, :left, :right, :right, :right, :right])
}

pub fn lessons_table(kept: [Row]) -> Text {
  var rows: List<List<Text>> = [
    ["Teacher", "Planet", "Pupil", "Understood", "Years", "Found", "Last theory"],
  ]
  for row in kept {
    lesson = row.lesson
    rows.push([
      row.teacher.name,
      "{row.planet}",
      lesson.pupil.name,
      year_or_dash(lesson.understood_year()),
      year_or_dash(lesson.success_year()),
      "{lesson.discoveries.size}",
      lesson.last_theory()?.wording() else "-",
    ])
  }

  unicode.format_table(rows, [:left, :right, :left, :right, :right, :right, :left])
}

fn year_or_dash(year: Int?) -> Text {
  if year is some(known) { "{known}" } else { "-" }
}

// Of the corrections that arrived, how many the pupil already agreed with.
fn stale_corrections(lessons: [Lesson]) -> Text {
  var stale = 0, heard = 0
  for lesson in lessons {
    for now, year in lesson.years {
      if year.pupil_heard is :clear(:correction(_)) { heard += 1 }
      if lesson.is_stale(now) { stale += 1 }
    }
  }

  if heard == 0 { "-" } else { "{stale} of {heard}" }
}

// Tells how the lesson ended, how the pupil's theory changed, and what it found.
pub fn story(shown: Row, focus: Focus) -> Text {
  lesson = shown.lesson
  teacher = shown.teacher.name
  pupil = lesson.pupil.name
  var text = if focus.is_watching() { "Watching: " } else { "Quickest lesson: " }
  text.add(match lesson.success_year() {
    some(year) => "{teacher} taught {pupil} in {in_years(year)}.\n"
    none => "{teacher} had not taught {pupil} after {in_years(lesson.last_year())}.\n"
  })

  for (year, theory) in lesson.changes_of_mind() {
    text.add("  Year {"{year}".pad_start(3)}  {theory.wording()}\n")
  }

  if lesson.discoveries.is_empty() {
    text.add("{pupil} sent back no prime that counted.\n")
  } else {
    text.add("{pupil} sent back {in_words(lesson.primes_found())}, which Earth had never sent.\n")
  }

  if not lesson.has_succeeded() {
    text.add("The cloth stops at year {Excerpt(lesson).years.size - 1}.\n")
  }

  text
}
