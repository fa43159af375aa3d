// The command. This is the only module that prints or saves anything.
import cli
import io
import system
import ./cloth
import ./opening { Opening }
import ./options { Options, Plan }
import ./report
import ./tournament
import ./watch
import ./wording { in_years }

const megabyte = 1_000_000
const max_playable_bytes = 5 * megabyte

fn run(plan: Plan) -> u8 {
  Plan { given, opening, entrants, focus } = plan
  planets = tournament.discover_planets(given.pupils, given.distance, given.static, given.seed)
  standings = tournament.compete(entrants, opening, planets, given.years)
  io.write_stdout("{heading(given, opening)}\n\n{report.standings_table(standings)}")
  if focus.is_watching() {
    io.write_stdout("\n{report.lessons_table(watch.rows(standings, focus))}")
  }

  shown = watch.to_show(standings, focus) else return io.report(
    1,
    "nine: no lesson succeeded within {system.unquoted_line(in_years(given.years))}. Try more --years, or less --distance or --static.",
  )

  io.write_stdout("\n{report.story(shown, focus)}")

  // A cloth can take as much memory as the whole tournament, so the other lessons are freed first.
  (teacher, lesson) = watch.keep_only(standings, shown.place, shown.planet)
  save(cloth.svg(teacher, lesson), given.cloth_path())
  0
}

fn heading(given: Options, opening: Opening) -> Text {
  pupils = given.pupils.with_noun("pupil", "pupils")
  distance = given.distance.with_noun("light-year", "light-years")
  chosen = if given.opening is none { "" } else { ", opening {opening.wording()}" }
  "Nine Is Not Prime: {pupils}, {distance} away, {given.static}% static, seed {given.seed}{chosen}"
}

fn save(svg: Str, path: Path) {
  io.save_or_print(path, add => add(svg))
  if svg.size > max_playable_bytes {
    megabytes = (svg.size + megabyte / 2) / megabyte
    Log.line("The cloth is in {path}. It is {megabytes} MB, so a browser may not play it.")
  } else {
    Log.line("The cloth is in {path}. Open it in a browser.")
  }
}

fn run_command_line() -> u8 {
  request = options.read() catch e { return cli.report(e) }
  match request {
    :help(text) => io.write_stdout(text)
    :habits => io.write_stdout(report.habits_table())
    :tournament(plan) => return run(plan)
  }

  0
}

// All output goes through io, which fails if it can't write, where Console.print would panic.
fn main() -> u8 {
  run_command_line() catch e { io.report(3, "nine: {e}") }
}
