// The command line. This is the only module that reads or writes anything.
import cli
import io
import system
import ./cloth
import ./counts { Headcount, Years, max_pupils }
import ./lesson { in_years }
import ./opening { Opening }
import ./radio { Distance, Percent }
import ./recipe
import ./report
import ./tournament { Entrant }
import ./watch { Focus }

const program = "nine"
const megabyte = 1_000_000
const max_playable_bytes = 5 * megabyte

// Runs a tournament of radio teachers, who try to get the primes across to distant planets.
// Prints the standings, and saves the quickest lesson, or one that you choose, as an animated SVG.
data Options {
  distance: Distance = 5,  // light-years from Earth to each planet
  static: Percent = 15,    // the share of years in which static drowns the signal
  teachers: List<Text>,    // add a teacher, as in Sage=plod+warn
  habits: Bool,            // list the habits that a teacher can combine, and stop
  opening: Text?,          // open with these three primes, rising and below 1000 (3,5,7 by default)
  out: cli.File?,          // where to save the cloth (cloth.svg by default)
  pupils: Headcount = 12,  // how many planets are listening (from 1 to 100,000)
  years: Years = 1000,     // how long Earth keeps trying (at least 1)
  seed: Int = 8,           // chooses the pupils, and when static strikes
  watch: Text?,            // watch this teacher's lessons, won or lost
  planet: Text?,           // watch this planet's lessons, counting from 1
}

Options is cli.Cli {
  distance as "-d --distance LIGHT_YEARS",
  static as "-s --static PERCENT",
  out as "-o --out FILE",
  teachers as "-t --teacher NAME=HABIT+HABIT",
  opening as "--opening PRIME,PRIME,PRIME",
  watch as "--watch TEACHER",
  planet as "--planet N"
}

fn run(options: Options, entrants: [Entrant], opening: Opening, focus: Focus) -> u8 {
  planets =
    tournament.discover_planets(options.pupils, options.distance, options.static, options.seed)
  standings = tournament.compete(entrants, opening, planets, options.years)
  io.write_stdout("{heading(options, opening)}\n\n{report.standings_table(standings)}")

  if focus.is_watching() {
    io.write_stdout("\n{report.lessons_table(watch.rows(standings, focus))}")
  }

  shown = watch.to_show(standings, focus) else return io.report(
    1,
    "nine: no lesson succeeded within {system.unquoted_line(in_years(options.years))}. Try more --years, or less --distance or --static.",
  )

  io.write_stdout("\n{report.story(shown, focus)}")
  save(cloth.svg(shown.teacher, shown.lesson), options)
  0
}

fn save(svg: Str, options: Options) {
  path: Path = if options.out is some(file) { file.path() } else { "cloth.svg" }
  io.save_or_print(path, add => add(svg))
  if svg.size > max_playable_bytes {
    megabytes = (svg.size + megabyte / 2) / megabyte
    Log.line("The cloth is in {path}. It is {megabytes} MB, so a browser may not play it.")
  } else {
    Log.line("The cloth is in {path}. Open it in a browser.")
  }
}

fn heading(options: Options, opening: Opening) -> Text {
  pupils = options.pupils.with_noun("pupil", "pupils")
  distance = options.distance.with_noun("light-year", "light-years")
  chosen = if options.opening is none { "" } else { ", opening {opening.wording()}" }
  "Nine Is Not Prime: {pupils}, {distance} away, {options.static}% static, seed {options.seed}{chosen}"
}

fn read_opening(options: Options) -> Opening {
  if options.opening is some(text) { Opening.parse(text) } else { Opening.usual() }
}

fn run_command_line() -> u8 {
  options = cli.read<Options>(program, prints_help: false) catch e {
    // A number that's too long for an Int never gets to its type's rule, which gives the limit.
    if "{e}" == "--pupils is out of range" {
      return cli.report(
        cli.invalid(
          program,
          "--pupils: must be from 1 to {system.unquoted_line(max_pupils.with_commas())}",
        )
      )
    }

    if e.reason is not :help { return cli.report(e) }
    io.write_stdout(e.help.map(line => "{line}\n").join(""))
    return 0
  }

  opening = read_opening(options) catch e {
    return cli.report(cli.invalid(program, "--opening: {e.message()}"))
  }

  if options.habits {
    io.write_stdout(report.habits_table())
    return 0
  }

  entrants = recipe.field(options.teachers) catch e {
    return cli.report(cli.invalid(program, "--teacher: {e.message()}"))
  }

  focus = watch.focus(options.watch, options.planet, entrants, options.pupils) catch e {
    return cli.report(cli.invalid(program, e.message()))
  }

  run(options, entrants, opening, focus)
}

// All output goes through io, which fails if it can't write, where Console.print would panic.
fn main() -> u8 {
  run_command_line() catch e { io.report(3, "nine: {e}") }
}
