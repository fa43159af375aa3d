// These tests run the real main on a simulated machine.
import server/scenarios { CommandResult, read_file, read_file_bytes, run_command, write_file }
import ./lesson { teach }
import ./tournament { Triumph }
import ./viewer { Cloth }

pub fn with_tool(scene: fn()) { scenarios.run(main, autostart: false, scene) }

// Returns what a run printed, having checked that it exited with 0 and that there's a cloth.
pub fn run_successfully(arguments: Str) -> Text {
  outcome = run_command(arguments)
  expect outcome.exit_code == 0 and read_file("cloth.svg") is not none
  outcome.stdout
}

// The lines of a table, with one space between words, so that its columns' widths don't matter.
fn squeezed_lines(printed: Str) -> List<Text> {
  printed.lines().map(line => line.words().map(word => "{word}").join(" "))
}

test "the standings and the story of the usual tournament" with scenarios {
  with_tool(() => {
    outcome = run_command("")
    expect outcome.exit_code == 0
    expect outcome.stdout == """
      Nine Is Not Prime: 12 pupils, 5 light-years away, 15% static, seed 8

         Teacher  Habits        Taught  Mean years  Quickest  Stale corrections
      1  Plodder  plod           12/12        46.7        41                  -
      2  Tutor    plod+triage    12/12        46.9        40           56 of 71
      3  Hare     leap+correct   12/12        56.6        41          81 of 106
      4  Worrier  repeat+warn    12/12        58.9        44          87 of 107
      5  Pedant   correct        12/12        64.5        44          66 of 152
      6  Parrot   repeat         12/12       131.3       122                  -

      Quickest lesson: Tutor taught Palix in 40 years.
        Year   5  every number there is
        Year   6  the odd numbers
        Year   8  odd numbers in waltz time: three beats and a rest
        Year  10  three, and the neighbors of the sixes
        Year  15  three, and the neighbors of the sixes, except 35
        Year  21  three, and the neighbors of the sixes, except 35 and 49
        Year  22  numbers that won't lie in two, three or five rows, except 49
        Year  28  numbers that won't lie in seven rows or fewer
        Year  33  the primes
      Palix sent back 173, 179 and 191, which Earth had never sent.

      """
  })
}

test "one year isn't called years" with scenarios {
  with_tool(() => {
    expect run_command("--years 1").stderr.contains("within 1 year. ")
    expect run_command("--pupils 1 -s 100").stderr.contains("within 1000 years. ")
  })
}

test "when no lesson succeeds, it prints the standings and says so" with scenarios {
  with_tool(() => {
    for arguments in ["--static 100", "--distance 9223372036854775807", "--years 1"] {
      outcome = run_command("--pupils 2 {arguments}")
      expect outcome.exit_code == 1
      expect outcome.stdout.count("0/2") == 6
      expect outcome.stderr.contains("no lesson succeeded")
      expect read_file("cloth.svg") is none
    }
  })
}

test "an added teacher competes, and a copy of a regular ties with it" with scenarios {
  with_tool(() => {
    lines = squeezed_lines(run_command("-t Sage=warn+plod -t plod --years 200").stdout)
    expect lines[3].starts_with("1 Sage plod+warn 12/12")
    plodder = lines.first_where(line => line.contains(" Plodder ")) else panic("it's a regular")
    expect lines.has(plodder.replace("Plodder", "plod"))
  })
}

test "the cloth of the quickest lesson is saved" with scenarios {
  with_tool(() => {
    expect run_command("--years 60").exit_code == 0
    expect read_file("cloth.svg")?.contains("Tutor teaches Palix") == true

    expect run_command("--years 60 -t <b>&=plod+warn -o other.svg").exit_code == 0
    expect read_file("other.svg")?.contains("&lt;b&gt;&amp; teaches") == true
  })
}

// cloth.tests reads such a cloth back. This ties it to the command line and the file.
test "the saved cloth and the story are those of the quickest lesson for these options"
    with scenarios {
  // In the first, Plodder ties with Tutor, who entered later but stands higher.
  (distance, static, seed) = each((2, 40, 1), (9, 5, -4))
  planets = tournament.discover_planets(3, distance, static, seed)
  expect planets.all(planet => planet.sky.distance == distance and planet.sky.static == static)
  var candidates = List<((Int, Int, Int), Triumph)>()
  for teacher in recipe.field(["Sage=leap+warn"]) {
    lessons = planets.map(
      planet => teach(teacher.habits, Opening.usual(), planet.character, planet.sky, 90)
    )
    years = lessons.filter_map(lesson => lesson.success_year())
    for lesson in lessons {
      year = lesson.success_year() else continue
      candidates.push(((year, -years.size, years.sum()), Triumph { teacher, lesson, year }))
    }
  }

  (_, expected) = candidates.min_by(each => each.0) else panic("somebody should succeed")
  with_tool(() => {
    write_file("cloth.svg", "an older cloth")
    outcome =
      run_command("-d {distance} -s {static} --seed {seed} --pupils 3 --years 90 -t Sage=leap+warn")
    expect outcome.exit_code == 0 and outcome.stdout.ends_with(report.story(expected))
    expect read_file("cloth.svg") == cloth.svg(expected.teacher, expected.lesson)
  })
}

test "the usual cloth captions 173, and the theory that came in the same year" with scenarios {
  with_tool(() => {
    expect run_command("").exit_code == 0
    expect Cloth(try read_file("cloth.svg")).captions()[33]
      == "Palix believes in the primes Palix sends 173, a prime that nobody has told it."
  })
}

test "a lesson that takes 40 years succeeds within 40 years" with scenarios {
  with_tool(() => {
    outcome = run_command("--years 40")
    expect outcome.exit_code == 0 and outcome.stdout.contains("Tutor taught Palix in 40 years.")
  })
}

test "a year too few leaves an older cloth alone, and a teacher's failures out of its mean"
    with scenarios {
  with_tool(() => {
    // The usual quickest lesson takes 40 years.
    write_file("cloth.svg", "an older cloth")
    expect run_command("--years 39").exit_code == 1
    expect read_file("cloth.svg") == "an older cloth"

    outcome = run_command("--years 40")
    expect outcome.exit_code == 0
    rows = squeezed_lines(outcome.stdout)
    expect rows[3].starts_with("1 Tutor plod+triage 1/12 40.0 40 ")
    expect rows[4] == "2 Parrot repeat 0/12 - - -" and rows[8].starts_with("2 Worrier ")
  })
}

test "a cloth that can't be saved is an error" with scenarios {
  with_tool(() => {
    outcome = run_command("--years 60 -o nowhere/cloth.svg")
    expect outcome.exit_code == 3 and outcome.stderr.contains("no such file or folder")
  })
}

test "a cloth from a hundred light-years is small enough to open" with scenarios {
  with_tool(() => {
    outcome = run_command("--pupils 2 -d 100")
    expect outcome.exit_code == 0
    expect outcome.stderr == "The cloth is in cloth.svg. Open it in a browser.\n"
    expect outcome.stdout == """
      Nine Is Not Prime: 2 pupils, 100 light-years away, 15% static, seed 8

         Teacher  Habits        Taught  Mean years  Quickest  Stale corrections
      1  Worrier  repeat+warn      2/2       250.5       248           46 of 51
      2  Hare     leap+correct     2/2       264.5       254                  -
      3  Tutor    plod+triage      2/2       285.5       283                  -
      4  Plodder  plod             2/2       286.5       285                  -
      5  Parrot   repeat           2/2       321.5       315                  -
      6  Pedant   correct          2/2       594.5       420         182 of 197

      Quickest lesson: Worrier taught Shodok in 248 years.
        Year 100  every number there is
        Year 101  the odd numbers
        Year 103  the odd numbers, except 9
        Year 108  odd numbers in waltz time: three beats and a rest
        Year 121  odd numbers that aren't square, except 15
        Year 131  odd numbers that aren't square, except 15 and 21
        Year 132  odd numbers that aren't square, except 15, 21 and 27
        Year 146  the primes
      Shodok sent back 479, 487 and 491, which Earth had never sent.

      """
  })
}

test "a cloth that's too large to play is saved, without the advice to open it" with scenarios {
  with_tool(() => {
    outcome = run_command("--pupils 1 --static 99 --years 5000 --watch Hare")
    expect outcome.exit_code == 0 and read_file("cloth.svg")?.ends_with("</svg>\n") == true
    expect outcome.stderr
      == "The cloth is in cloth.svg. It is 51 MB, so a browser may not play it.\n"
    expect outcome.stdout == """
      Nine Is Not Prime: 1 pupil, 5 light-years away, 99% static, seed 8

         Teacher  Habits        Taught  Mean years  Quickest  Stale corrections
      1  Parrot   repeat           0/1           -         -                  -
      1  Plodder  plod             0/1           -         -                  -
      1  Pedant   correct          0/1           -         -                  -
      1  Hare     leap+correct     0/1           -         -                  -
      1  Worrier  repeat+warn      0/1           -         -             3 of 5
      1  Tutor    plod+triage      0/1           -         -                  -

      Teacher  Planet  Pupil   Understood  Years  Found  Last theory
      Hare          1  Shodok           -      -      0  the odd numbers, except 64035

      Watching: Hare had not taught Shodok after 5000 years.
        Year 201  every number there is
        Year 4320  the odd numbers, except 64035
      Shodok sent back no prime that counted.
      The cloth stops at year 4340.

      """
  })
}

// What's said has to suit the file that was really saved.
fn expect_fair_advice(outcome: CommandResult, path: Str) {
  expect outcome.exit_code == 0
  size = (read_file_bytes(path) else panic("nothing was saved")).size
  advice = outcome.stderr.strip_prefix("The cloth is in {path}. ") else panic("it isn't named")
  if size <= 5_000_000 {
    expect advice == "Open it in a browser.\n"
  } else {
    millions = (F64(size) / 1e6).round()
    expect advice == "It is {millions} MB, so a browser may not play it.\n"
  }
}

test "the advice suits the cloth's size, however the lesson was chosen" with scenarios {
  distance = each(5, 600)
  (choice, path) = each(("", "cloth.svg"), ("--watch Hare -o a.svg", "a.svg"))
  with_tool(() => {
    expect_fair_advice(run_command("--pupils 1 --years 2000 -d {distance} {choice}"), path)
  })
}

// Saves a cloth of this many bytes, most of whose characters take two.
fn save_bytes(size: Int) -> u8 {
  svg = "×".repeat(size / 2) + " ".repeat(size % 2)
  save(svg, cli.read<Options>(program)) catch _ { return 3 }
  0
}

test "the advice changes just past five million bytes, and gives the nearest million"
    with scenarios {
  size = 500_000 * each(1, 10, 11, 12, 21) + each(-1, 0, 1)
  scenarios.run(() => save_bytes(size), autostart: false, () => {
    expect_fair_advice(run_command(""), "cloth.svg")
    expect read_file_bytes("cloth.svg")?.size == size
  })
}

test "a planet thousands of light-years away is taught" with scenarios {
  with_tool(() => {
    outcome = run_command("--pupils 2 --distance 2500 --years 20000")
    expect outcome.exit_code == 0
    expect outcome.stderr
      == "The cloth is in cloth.svg. It is 31 MB, so a browser may not play it.\n"
    expect outcome.stdout == """
      Nine Is Not Prime: 2 pupils, 2,500 light-years away, 15% static, seed 8

         Teacher  Habits        Taught  Mean years  Quickest  Stale corrections
      1  Hare     leap+correct     2/2      5063.0      5054                  -
      2  Worrier  repeat+warn      2/2      5170.0      5167         893 of 898
      3  Parrot   repeat           2/2      5241.5      5241                  -
      4  Plodder  plod             2/2      5350.0      5348                  -
      4  Tutor    plod+triage      2/2      5350.0      5348                  -
      6  Pedant   correct          2/2     13026.5     10020       4677 of 4692

      Quickest lesson: Hare taught Shodok in 5054 years.
        Year 2500  every number there is
        Year 2501  the odd numbers
        Year 2505  the odd numbers, except 21
        Year 2506  three, and the neighbors of the sixes, except 25
        Year 2510  three, and the neighbors of the sixes, except 25 and 49
        Year 2514  numbers that won't lie in seven rows or fewer
        Year 2549  the primes
      Shodok sent back 823, 827 and 859, which Earth had never sent.

      """
  })
}

test "a teacher who only warns teaches nobody, however long it's given" with scenarios {
  with_tool(() => {
    outcome = run_command("--pupils 2 -t Crow=warn --years 20000")
    expect outcome.exit_code == 0
    expect outcome.stderr == "The cloth is in cloth.svg. Open it in a browser.\n"
    expect outcome.stdout == """
      Nine Is Not Prime: 2 pupils, 5 light-years away, 15% static, seed 8

         Teacher  Habits        Taught  Mean years  Quickest  Stale corrections
      1  Plodder  plod             2/2        43.5        42                  -
      2  Tutor    plod+triage      2/2        45.5        43           10 of 12
      3  Hare     leap+correct     2/2        46.0        43           13 of 18
      4  Pedant   correct          2/2        60.0        56           12 of 27
      5  Worrier  repeat+warn      2/2        60.5        58           16 of 21
      6  Parrot   repeat           2/2       131.5       125                  -
      7  Crow     warn             0/2           -         -     34020 of 34025

      Quickest lesson: Plodder taught Shodok in 42 years.
        Year   5  every number there is
        Year   6  the odd numbers
        Year   8  the odd numbers, except 9
        Year  10  three, and the neighbors of the sixes
        Year  13  three, and the neighbors of the sixes, except 25
        Year  15  numbers that won't lie in two, three or five rows
        Year  19  numbers that won't lie in two, three or five rows, except 49
        Year  25  numbers that won't lie in seven rows or fewer
        Year  34  the primes
      Shodok sent back 191, 197 and 211, which Earth had never sent.

      """
  })
}
