// These tests run the real main on a simulated machine. This file has those of saving the cloth,
// and the helpers for the rest, which are in runs/.
import server/scenarios { CommandResult, read_file, read_file_bytes, run_command, write_file }
import ./lesson { teach }
import ./recipe
import ./samples { Sample }
import ./viewer { Cloth }

pub fn with_tool(scene: fn()) { scenarios.run(main, autostart: false, scene) }

// Returns what a run printed, having checked that it exited with 0 and that there's a cloth.
pub fn run_successfully(arguments: Str) -> Text {
  outcome = run_command(arguments)
  expect outcome.exit_code == 0 and read_file("cloth.svg") is not none
  outcome.stdout
}

test "the cloth of the quickest lesson is saved" with scenarios {
  with_tool(() => {
    expect run_command("--years 60").exit_code == 0
    expect read_file("cloth.svg")?.contains("Tutor teaches Palix") == true

    expect run_command("--years 60 -t <b>&=plod+warn -o other.svg").exit_code == 0
    expect read_file("other.svg")?.contains("&lt;b&gt;&amp; teaches") == true
  })
}

// cloth.tests reads such a cloth back. This ties it to the command line and the file.
test "the saved cloth and the story are those of the quickest lesson for these options"
    with scenarios {
  // In the first, Plodder ties with Tutor, who entered later but stands higher.
  (distance, static, seed) = each((2, 40, 1), (9, 5, -4))
  planets = tournament.discover_planets(3, distance, static, seed)
  expect planets.all(planet => planet.sky.distance == distance and planet.sky.static == static)
  var candidates = List<((Int, Int, Int), Sample)>()
  for teacher in recipe.field(["Sage=leap+warn"]) {
    lessons = planets.map(
      planet => teach(teacher.habits, Opening.usual(), planet.character, planet.sky, 90)
    )
    years = lessons.filter_map(lesson => lesson.success_year())
    for lesson in lessons {
      year = lesson.success_year() else continue
      candidates.push(((year, -years.size, years.sum()), Sample { teacher, lesson }))
    }
  }

  (_, expected) = candidates.min_by(each => each.0) else panic("somebody should succeed")

  // The story gives neither the place nor the planet.
  row = watch.Row { teacher: expected.teacher, place: 0, planet: 1, lesson: expected.lesson }
  with_tool(() => {
    write_file("cloth.svg", "an older cloth")
    outcome =
      run_command("-d {distance} -s {static} --seed {seed} --pupils 3 --years 90 -t Sage=leap+warn")
    expect outcome.exit_code == 0 and outcome.stdout.ends_with(report.story(row, watch.Focus {}))
    expect read_file("cloth.svg") == cloth.svg(expected.teacher, expected.lesson)
  })
}

test "the usual cloth captions 173, and the theory that came in the same year" with scenarios {
  with_tool(() => {
    expect run_command("").exit_code == 0
    expect Cloth(try read_file("cloth.svg")).captions()[33]
      == "Palix believes in the primes Palix sends 173, a prime that nobody has told it."
  })
}

test "a cloth that can't be saved is an error" with scenarios {
  with_tool(() => {
    outcome = run_command("--years 60 -o nowhere/cloth.svg")
    expect outcome.exit_code == 3 and outcome.stderr.contains("no such file or folder")
  })
}

test "the standings and the story are printed even if the cloth can't be saved" with scenarios {
  with_tool(() => {
    outcome = run_command("--pupils 1 -o nowhere/cloth.svg")
    expect outcome.exit_code == 3 and outcome.stderr.contains("nowhere")
    expect read_file("cloth.svg") is none and read_file("nowhere/cloth.svg") is none
    expect outcome.stdout == """
      Nine Is Not Prime: 1 pupil, 5 light-years away, 15% static, seed 8

         Teacher  Habits        Taught  Mean years  Quickest  Stale corrections
      1  Plodder  plod             1/1        42.0        42                  -
      2  Hare     leap+correct     1/1        43.0        43             3 of 4
      2  Tutor    plod+triage      1/1        43.0        43             3 of 3
      4  Worrier  repeat+warn      1/1        58.0        58            8 of 10
      5  Pedant   correct          1/1        64.0        64            6 of 12
      6  Parrot   repeat           1/1       125.0       125                  -

      Quickest lesson: Plodder taught Shodok in 42 years.
        Year   5  every number there is
        Year   6  the odd numbers
        Year   8  the odd numbers, except 9
        Year  10  three, and the neighbors of the sixes
        Year  13  three, and the neighbors of the sixes, except 25
        Year  15  numbers that won't lie in two, three or five rows
        Year  19  numbers that won't lie in two, three or five rows, except 49
        Year  25  numbers that won't lie in seven rows or fewer
        Year  34  the primes
      Shodok sent back 191, 197 and 211, which Earth had never sent.

      """
  })
}

test "a cloth from a hundred light-years is small enough to open" with scenarios {
  with_tool(() => {
    outcome = run_command("--pupils 2 -d 100")
    expect outcome.exit_code == 0
    expect outcome.stderr == "The cloth is in cloth.svg. Open it in a browser.\n"
    expect outcome.stdout == """
      Nine Is Not Prime: 2 pupils, 100 light-years away, 15% static, seed 8

         Teacher  Habits        Taught  Mean years  Quickest  Stale corrections
      1  Worrier  repeat+warn      2/2       250.5       248           46 of 51
      2  Hare     leap+correct     2/2       264.5       254                  -
      3  Tutor    plod+triage      2/2       285.5       283                  -
      4  Plodder  plod             2/2       286.5       285                  -
      5  Parrot   repeat           2/2       321.5       315                  -
      6  Pedant   correct          2/2       594.5       420         182 of 197

      Quickest lesson: Worrier taught Shodok in 248 years.
        Year 100  every number there is
        Year 101  the odd numbers
        Year 103  the odd numbers, except 9
        Year 108  odd numbers in waltz time: three beats and a rest
        Year 121  odd numbers that aren't square, except 15
        Year 131  odd numbers that aren't square, except 15 and 21
        Year 132  odd numbers that aren't square, except 15, 21 and 27
        Year 146  the primes
      Shodok sent back 479, 487 and 491, which Earth had never sent.

      """
  })
}

test "a cloth that's too large to play is saved, without the advice to open it" with scenarios {
  with_tool(() => {
    outcome = run_command("--pupils 1 --static 99 --years 5000 --watch Hare")
    expect outcome.exit_code == 0 and read_file("cloth.svg")?.ends_with("</svg>\n") == true
    expect outcome.stderr
      == "The cloth is in cloth.svg. It is 51 MB, so a browser may not play it.\n"
    expect outcome.stdout == """
      Nine Is Not Prime: 1 pupil, 5 light-years away, 99% static, seed 8

         Teacher  Habits        Taught  Mean years  Quickest  Stale corrections
      1  Parrot   repeat           0/1           -         -                  -
      1  Plodder  plod             0/1           -         -                  -
      1  Pedant   correct          0/1           -         -                  -
      1  Hare     leap+correct     0/1           -         -                  -
      1  Worrier  repeat+warn      0/1           -         -             3 of 5
      1  Tutor    plod+triage      0/1           -         -                  -

      Teacher  Planet  Pupil   Understood  Years  Found  Last theory
      Hare          1  Shodok           -      -      0  the odd numbers, except 64035

      Watching: Hare had not taught Shodok after 5000 years.
        Year 201  every number there is
        Year 4320  the odd numbers, except 64035
      Shodok sent back no prime that counted.
      The cloth stops at year 4340.

      """
  })
}

// What's said has to suit the file that was really saved.
fn expect_fair_advice(outcome: CommandResult, path: Str) {
  expect outcome.exit_code == 0
  size = (read_file_bytes(path) else panic("nothing was saved")).size
  advice = outcome.stderr.strip_prefix("The cloth is in {path}. ") else panic("it isn't named")
  if size <= 5_000_000 {
    expect advice == "Open it in a browser.\n"
  } else {
    millions = (F64(size) / 1e6).round()
    expect advice == "It is {millions} MB, so a browser may not play it.\n"
  }
}

test "the advice suits the cloth's size, however the lesson was chosen" with scenarios {
  distance = each(5, 600)
  (choice, path) = each(("", "cloth.svg"), ("--watch Hare -o a.svg", "a.svg"))
  with_tool(() => {
    expect_fair_advice(run_command("--pupils 1 --years 2000 -d {distance} {choice}"), path)
  })
}

// Saves a cloth of this many bytes, most of whose characters take two.
fn save_bytes(size: Int) -> u8 {
  svg = "×".repeat(size / 2) + " ".repeat(size % 2)
  save(svg, "cloth.svg") catch _ { return 3 }
  0
}

test "the advice changes just past five million bytes, and gives the nearest million"
    with scenarios {
  size = 500_000 * each(1, 10, 11, 12, 21) + each(-1, 0, 1)
  scenarios.run(() => save_bytes(size), autostart: false, () => {
    expect_fair_advice(run_command(""), "cloth.svg")
    expect read_file_bytes("cloth.svg")?.size == size
  })
}
