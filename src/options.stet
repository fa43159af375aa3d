// Reads the command line into a request, or refuses it.
import cli
import system
import ./counts { Headcount, Years, max_pupils }
import ./opening { Opening, OpeningError }
import ./radio { Distance, Percent }
import ./recipe { RecipeError }
import ./tournament { Entrant }
import ./watch { Focus, NoSuchPlanet, UnknownTeacher }

const program = "nine"

// Runs a tournament of radio teachers, who try to get the primes across to distant planets.
// Prints the standings, and saves the quickest lesson, or one that you choose, as an animated SVG.
pub data Options {
  distance: Distance = 5,  // light-years from Earth to each planet
  static: Percent = 15,    // the share of years in which static drowns the signal
  teachers: List<Text>,    // add a teacher, as in Sage=plod+warn
  habits: Bool,            // list the habits that a teacher can combine, and stop
  opening: Text?,          // open with these three primes, rising and below 1000 (3,5,7 by default)
  out: cli.File?,          // where to save the cloth (cloth.svg by default)
  pupils: Headcount = 12,  // how many planets are listening (from 1 to 100,000)
  years: Years = 1000,     // how long Earth keeps trying (at least 1)
  seed: Int = 8,           // chooses the pupils, and when static strikes
  watch: Text?,            // watch this teacher's lessons, won or lost
  planet: Text?,           // watch this planet's lessons, counting from 1
}

Options is cli.Cli {
  distance as "-d --distance LIGHT_YEARS",
  static as "-s --static PERCENT",
  out as "-o --out FILE",
  teachers as "-t --teacher NAME=HABIT+HABIT",
  opening as "--opening PRIME,PRIME,PRIME",
  watch as "--watch TEACHER",
  planet as "--planet N"
}

pub fn Options.cloth_path(self) -> Path {
  if @out is some(file) { file.path() } else { "cloth.svg" }
}

// A tournament to run: the options as they were given, and what those that came as text mean.
pub data Plan { given: Options, opening: Opening, entrants: List<Entrant>, focus: Focus }

pub type Request = help(Text) | habits | tournament(Plan)

// Fails with a `cli.Error`, which names the option that's wrong.
pub fn read() -> Request {
  given = cli.read<Options>(program, prints_help: false) catch e {
    if e.reason is :help { return :help(e.help.map(line => "{line}\n").join("")) }
    fail with_limit_on_pupils(e)
  }

  interpret(given) catch e {
    fail match e {
      OpeningError(fault) => refusal("--opening", fault.message())
      RecipeError(fault) => refusal("--teacher", fault.message())
      UnknownTeacher(fault) => refusal("--watch", fault.message())
      NoSuchPlanet(fault) => refusal("--planet", fault.message())
    }
  }
}

fn interpret(given: Options) -> Request {
  opening = if given.opening is some(text) { Opening.parse(text) } else { Opening.usual() }
  if given.habits { return :habits }
  entrants = recipe.field(given.teachers)
  focus = watch.focus(given.watch, given.planet, entrants, given.pupils)
  :tournament(Plan { given, opening, entrants, focus })
}

fn refusal(option: LogLine, reason: LogLine) -> cli.Error {
  cli.invalid(program, "{option}: {reason}")
}

// A number that's too long for an Int never gets to its type's rule, which gives the limit. std/cli
// has the same `reason` for that as for a broken rule, so only its wording tells them apart.
fn with_limit_on_pupils(take error: cli.Error) -> cli.Error {
  if "{error}" != "--pupils is out of range" { return error }
  refusal("--pupils", "must be from 1 to {system.unquoted_line(max_pupils.with_commas())}")
}
