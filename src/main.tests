// These tests run the real main on a simulated machine.
import server/scenarios { CommandResult, read_file, read_file_bytes, run_command, write_file }
import ./lesson { teach }
import ./tournament { Triumph }
import ./viewer { Cloth }

pub fn with_tool(scene: fn()) { scenarios.run(main, autostart: false, scene) }

// Returns what a run printed, having checked that it exited with 0 and that there's a cloth.
pub fn run_successfully(arguments: Str) -> Text {
  outcome = run_command(arguments)
  expect outcome.exit_code == 0 and read_file("cloth.svg") is not none
  outcome.stdout
}

// The lines of a table, with one space between words, so that its columns' widths don't matter.
fn squeezed_lines(printed: Str) -> List<Text> {
  printed.lines().map(line => line.words().map(word => "{word}").join(" "))
}

test "the standings and the story of the usual tournament" with scenarios {
  with_tool(() => {
    outcome = run_command("")
    expect outcome.exit_code == 0
    expect outcome.stdout == """
      Nine Is Not Prime: 12 pupils, 5 light-years away, 15% static, seed 8

         Teacher  Habits        Taught  Mean years  Quickest  Stale corrections
      1  Plodder  plod           12/12        46.7        41                  -
      2  Tutor    plod+triage    12/12        46.9        40           56 of 71
      3  Hare     leap+correct   12/12        56.6        41          81 of 106
      4  Worrier  repeat+warn    12/12        58.9        44          87 of 107
      5  Pedant   correct        12/12        64.5        44          66 of 152
      6  Parrot   repeat         12/12       131.3       122                  -

      Quickest lesson: Tutor taught Palix in 40 years.
        Year   5  every number there is
        Year   6  the odd numbers
        Year   8  odd numbers in waltz time: three beats and a rest
        Year  10  three, and the neighbors of the sixes
        Year  15  three, and the neighbors of the sixes, except 35
        Year  21  three, and the neighbors of the sixes, except 35 and 49
        Year  22  numbers that won't lie in two, three or five rows, except 49
        Year  28  numbers that won't lie in seven rows or fewer
        Year  33  the primes
      Palix sent back 173, 179 and 191, which Earth had never sent.

      """
  })
}

test "one year isn't called years" with scenarios {
  with_tool(() => {
    expect run_command("--years 1").stderr.contains("within 1 year. ")
    expect run_command("--pupils 1 -s 100").stderr.contains("within 1000 years. ")
  })
}

test "when no lesson succeeds, it prints the standings and says so" with scenarios {
  with_tool(() => {
    for arguments in ["--static 100", "--distance 9223372036854775807", "--years 1"] {
      outcome = run_command("--pupils 2 {arguments}")
      expect outcome.exit_code == 1
      expect outcome.stdout.count("0/2") == 6
      expect outcome.stderr.contains("no lesson succeeded")
      expect read_file("cloth.svg") is none
    }
  })
}

test "an added teacher competes, and a copy of a regular ties with it" with scenarios {
  with_tool(() => {
    lines = squeezed_lines(run_command("-t Sage=warn+plod -t plod --years 200").stdout)
    expect lines[3].starts_with("1 Sage plod+warn 12/12")
    plodder = lines.first_where(line => line.contains(" Plodder ")) else panic("it's a regular")
    expect lines.has(plodder.replace("Plodder", "plod"))
  })
}

test "the cloth of the quickest lesson is saved" with scenarios {
  with_tool(() => {
    expect run_command("--years 60").exit_code == 0
    expect read_file("cloth.svg")?.contains("Tutor teaches Palix") == true

    expect run_command("--years 60 -t <b>&=plod+warn -o other.svg").exit_code == 0
    expect read_file("other.svg")?.contains("&lt;b&gt;&amp; teaches") == true
  })
}

// cloth.tests reads such a cloth back. This ties it to the command line and the file.
test "the saved cloth and the story are those of the quickest lesson for these options"
    with scenarios {
  // In the first, Plodder ties with Tutor, who entered later but stands higher.
  (distance, static, seed) = each((2, 40, 1), (9, 5, -4))
  planets = tournament.discover_planets(3, distance, static, seed)
  expect planets.all(planet => planet.sky.distance == distance and planet.sky.static == static)
  var candidates = List<((Int, Int, Int), Triumph)>()
  for teacher in recipe.field(["Sage=leap+warn"]) {
    lessons = planets.map(
      planet => teach(teacher.habits, Opening.usual(), planet.character, planet.sky, 90)
    )
    years = lessons.filter_map(lesson => lesson.success_year())
    for lesson in lessons {
      year = lesson.success_year() else continue
      candidates.push(((year, -years.size, years.sum()), Triumph { teacher, lesson, year }))
    }
  }

  (_, expected) = candidates.min_by(each => each.0) else panic("somebody should succeed")
  with_tool(() => {
    write_file("cloth.svg", "an older cloth")
    outcome =
      run_command("-d {distance} -s {static} --seed {seed} --pupils 3 --years 90 -t Sage=leap+warn")
    expect outcome.exit_code == 0 and outcome.stdout.ends_with(report.story(expected))
    expect read_file("cloth.svg") == cloth.svg(expected.teacher, expected.lesson)
  })
}

test "the usual cloth captions 173, and the theory that came in the same year" with scenarios {
  with_tool(() => {
    expect run_command("").exit_code == 0
    expect Cloth(try read_file("cloth.svg")).captions()[33]
      == "Palix believes in the primes Palix sends 173, a prime that nobody has told it."
  })
}

test "a lesson that takes 40 years succeeds within 40 years" with scenarios {
  with_tool(() => {
    outcome = run_command("--years 40")
    expect outcome.exit_code == 0 and outcome.stdout.contains("Tutor taught Palix in 40 years.")
  })
}

test "a year too few leaves an older cloth alone, and a teacher's failures out of its mean"
    with scenarios {
  with_tool(() => {
    // The usual quickest lesson takes 40 years.
    write_file("cloth.svg", "an older cloth")
    expect run_command("--years 39").exit_code == 1
    expect read_file("cloth.svg") == "an older cloth"

    outcome = run_command("--years 40")
    expect outcome.exit_code == 0
    rows = squeezed_lines(outcome.stdout)
    expect rows[3].starts_with("1 Tutor plod+triage 1/12 40.0 40 ")
    expect rows[4] == "2 Parrot repeat 0/12 - - -" and rows[8].starts_with("2 Worrier ")
  })
}

test "a cloth that can't be saved is an error" with scenarios {
  with_tool(() => {
    outcome = run_command("--years 60 -o nowhere/cloth.svg")
    expect outcome.exit_code == 3 and outcome.stderr.contains("no such file or folder")
  })
}

test "Earth can start at 2, which a pupil treats like any other number" with scenarios {
  with_tool(() => {
    expect run_successfully("--opening 2,3,5") == """
      Nine Is Not Prime: 12 pupils, 5 light-years away, 15% static, seed 8, opening 2, 3, 5

         Teacher  Habits        Taught  Mean years  Quickest  Stale corrections
      1  Plodder  plod           12/12        44.6        42                  -
      2  Tutor    plod+triage    12/12        47.3        41           63 of 78
      3  Worrier  repeat+warn    12/12        54.8        44           77 of 98
      4  Hare     leap+correct   12/12        57.8        41          81 of 127
      5  Parrot   repeat         12/12       134.8       126                  -
      6  Pedant   correct        10/12       176.6        47          80 of 163

      Quickest lesson: Tutor taught Ewa in 41 years.
        Year   5  every number there is
        Year   7  every number there is, except 4
        Year   8  the odd numbers, but with 2
        Year   9  odd numbers in waltz time: three beats and a rest, but with 2
        Year  11  the odd numbers, except 9 and 15, but with 2
        Year  13  numbers that won't lie in two, three or five rows
        Year  29  numbers that won't lie in seven rows or fewer
        Year  34  the primes
      Ewa sent back 223, 227 and 233, which Earth had never sent.

      """
  })
}

test "the usual opening is named in the first line if it's given" with scenarios {
  with_tool(() => {
    expect run_successfully("--pupils 4 --opening 3,5,7") == """
      Nine Is Not Prime: 4 pupils, 5 light-years away, 15% static, seed 8, opening 3, 5, 7

         Teacher  Habits        Taught  Mean years  Quickest  Stale corrections
      1  Hare     leap+correct     4/4        43.5        41           23 of 31
      2  Plodder  plod             4/4        45.5        41                  -
      3  Tutor    plod+triage      4/4        46.3        43           19 of 24
      4  Worrier  repeat+warn      4/4        57.5        54           27 of 35
      5  Pedant   correct          4/4        75.0        56           22 of 49
      6  Parrot   repeat           4/4       130.8       122                  -

      Quickest lesson: Hare taught Ewa in 41 years.
        Year   5  every number there is
        Year   6  the odd numbers
        Year  10  the odd numbers, except 21
        Year  11  odd numbers in waltz time: three beats and a rest, except 21 and 27
        Year  14  numbers that won't lie in two, three or five rows
        Year  15  numbers that won't lie in seven rows or fewer
        Year  32  the primes
      Ewa sent back 281, 293 and 307, which Earth had never sent.

      """
  })
}

test "an added teacher has the chosen opening too" with scenarios {
  with_tool(() => {
    expect run_successfully("--pupils 4 -s 0 --opening 11,13,17 -t Sage=plod+warn") == """
      Nine Is Not Prime: 4 pupils, 5 light-years away, 0% static, seed 8, opening 11, 13, 17

         Teacher  Habits        Taught  Mean years  Quickest  Stale corrections
      1  Sage     plod+warn        4/4        31.5        31           10 of 25
      2  Plodder  plod             4/4        40.0        38                  -
      3  Worrier  repeat+warn      4/4        40.3        39           13 of 29
      4  Tutor    plod+triage      4/4        42.0        40           23 of 28
      5  Pedant   correct          4/4        44.8        42           26 of 49
      6  Hare     leap+correct     4/4        57.0        46           18 of 23
      7  Parrot   repeat           4/4       118.0       110                  -

      Quickest lesson: Sage taught Shodok in 31 years.
        Year   5  every number there is
        Year   6  the odd numbers
        Year   7  the odd numbers, except 15
        Year   8  three, and the neighbors of the sixes
        Year  11  three, and the neighbors of the sixes, except 25
        Year  14  numbers that won't lie in two, three or five rows
        Year  16  numbers that won't lie in two, three or five rows, except 49
        Year  20  numbers that won't lie in two, three or five rows, except 49 and 121
        Year  24  the primes
      Shodok sent back 127, 131 and 137, which Earth had never sent.

      """
  })
}

test "a teacher can be watched with a chosen opening" with scenarios {
  with_tool(() => {
    expect run_successfully("--pupils 3 --opening 101,103,107 --watch Parrot") == """
      Nine Is Not Prime: 3 pupils, 5 light-years away, 15% static, seed 8, opening 101, 103, 107

         Teacher  Habits        Taught  Mean years  Quickest  Stale corrections
      1  Worrier  repeat+warn      3/3        34.7        34           10 of 16
      2  Hare     leap+correct     3/3        61.3        42            8 of 14
      3  Tutor    plod+triage      3/3        72.0        28             7 of 9
      4  Plodder  plod             3/3        96.0        33                  -
      5  Parrot   repeat           3/3       122.3        64                  -
      6  Pedant   correct          2/3       412.5       261           10 of 27

      Teacher  Planet  Pupil   Understood  Years  Found  Last theory
      Parrot        1  Shodok         146    153      3  the primes
      Parrot        2  Mbewa          143    150      3  the primes
      Parrot        3  Ewa             55     64      3  the primes

      Watching: Parrot taught Ewa in 64 years.
        Year   5  every number there is
        Year   6  the odd numbers
        Year   7  odd numbers in waltz time: three beats and a rest
        Year  15  the odd numbers, except 105 and 111
        Year  19  numbers that won't make an oblong, except 121
        Year  55  the primes
      Ewa sent back 953, 971 and 983, which Earth had never sent.

      """
  })
}

test "a planet can be watched with the highest opening" with scenarios {
  with_tool(() => {
    expect run_successfully("--pupils 2 -d 2 --years 120 --opening 983,991,997 --planet 2") == """
      Nine Is Not Prime: 2 pupils, 2 light-years away, 15% static, seed 8, opening 983, 991, 997

         Teacher  Habits        Taught  Mean years  Quickest  Stale corrections
      1  Worrier  repeat+warn      2/2        21.5        21             2 of 8
      2  Tutor    plod+triage      1/2       105.0       105             0 of 1
      3  Parrot   repeat           0/2           -         -                  -
      3  Plodder  plod             0/2           -         -                  -
      3  Pedant   correct          0/2           -         -             3 of 9
      3  Hare     leap+correct     0/2           -         -             1 of 5

      Teacher  Planet  Pupil  Understood  Years  Found  Last theory
      Worrier       2  Mbewa          15     22      3  the primes
      Tutor         2  Mbewa           -      -      0  numbers that won't make an oblong
      Parrot        2  Mbewa           -      -      0  numbers that won't make an oblong
      Plodder       2  Mbewa           -      -      0  numbers that won't make an oblong
      Pedant        2  Mbewa           -      -      0  numbers that won't make an oblong, except 5041
      Hare          2  Mbewa         117      -      2  the primes

      Watching: Worrier taught Mbewa in 22 years.
        Year   3  every number there is
        Year   4  the odd numbers, except 993 and 995
        Year   5  the odd numbers, except 9, 993 and 995
        Year   9  numbers that won't make an oblong, except 9
        Year  10  numbers that won't make an oblong, except 9 and 25
        Year  15  the primes
      Mbewa sent back 1087, 1091 and 1103, which Earth had never sent.

      """
  })
}

test "naming the usual opening changes only the first line" with scenarios {
  options = each("--pupils 3", "--pupils 2 -d 1 --watch Pedant", "--pupils 2 --years 30 --planet 2")
  with_tool(() => {
    plain = run_successfully("{options} -o cloth.svg")
    named = run_successfully("{options} -o named.svg --opening 3,5,7")
    expect named == plain.replace("seed 8\n", "seed 8, opening 3, 5, 7\n") and named != plain
    expect read_file("named.svg") == read_file("cloth.svg")
  })
}

test "the saved cloth is of a lesson with the chosen opening" with scenarios {
  focus = each("", "--watch Sage", "--planet 1")
  entrants = recipe.field(["Sage=plod+warn"])
  planets = tournament.discover_planets(1, 5, 15, 8)
  standings = tournament.compete(entrants, Opening([2, 7, 13]), planets, 90)
  best = tournament.quickest(standings) else panic("somebody should succeed")
  expect best.teacher.name == "Sage"
  with_tool(() => {
    outcome = run_command("--pupils 1 --years 90 -t Sage=plod+warn --opening 2,7,13 {focus}")
    expect outcome.exit_code == 0 and read_file("cloth.svg") == cloth.svg(best.teacher, best.lesson)
  })
}

test "a cloth from a hundred light-years is small enough to open" with scenarios {
  with_tool(() => {
    outcome = run_command("--pupils 2 -d 100")
    expect outcome.exit_code == 0
    expect outcome.stderr == "The cloth is in cloth.svg. Open it in a browser.\n"
    expect outcome.stdout == """
      Nine Is Not Prime: 2 pupils, 100 light-years away, 15% static, seed 8

         Teacher  Habits        Taught  Mean years  Quickest  Stale corrections
      1  Worrier  repeat+warn      2/2       250.5       248           46 of 51
      2  Hare     leap+correct     2/2       264.5       254                  -
      3  Tutor    plod+triage      2/2       285.5       283                  -
      4  Plodder  plod             2/2       286.5       285                  -
      5  Parrot   repeat           2/2       321.5       315                  -
      6  Pedant   correct          2/2       594.5       420         182 of 197

      Quickest lesson: Worrier taught Shodok in 248 years.
        Year 100  every number there is
        Year 101  the odd numbers
        Year 103  the odd numbers, except 9
        Year 108  odd numbers in waltz time: three beats and a rest
        Year 121  odd numbers that aren't square, except 15
        Year 131  odd numbers that aren't square, except 15 and 21
        Year 132  odd numbers that aren't square, except 15, 21 and 27
        Year 146  the primes
      Shodok sent back 479, 487 and 491, which Earth had never sent.

      """
  })
}

test "a cloth that's too large to play is saved, without the advice to open it" with scenarios {
  with_tool(() => {
    outcome = run_command("--pupils 1 --static 99 --years 5000 --watch Hare")
    expect outcome.exit_code == 0 and read_file("cloth.svg")?.ends_with("</svg>\n") == true
    expect outcome.stderr
      == "The cloth is in cloth.svg. It is 51 MB, so a browser may not play it.\n"
    expect outcome.stdout == """
      Nine Is Not Prime: 1 pupil, 5 light-years away, 99% static, seed 8

         Teacher  Habits        Taught  Mean years  Quickest  Stale corrections
      1  Parrot   repeat           0/1           -         -                  -
      1  Plodder  plod             0/1           -         -                  -
      1  Pedant   correct          0/1           -         -                  -
      1  Hare     leap+correct     0/1           -         -                  -
      1  Worrier  repeat+warn      0/1           -         -             3 of 5
      1  Tutor    plod+triage      0/1           -         -                  -

      Teacher  Planet  Pupil   Understood  Years  Found  Last theory
      Hare          1  Shodok           -      -      0  the odd numbers, except 64035

      Watching: Hare had not taught Shodok after 5000 years.
        Year 201  every number there is
        Year 4320  the odd numbers, except 64035
      Shodok sent back no prime that counted.
      The cloth stops at year 4340.

      """
  })
}

// What's said has to suit the file that was really saved.
fn expect_fair_advice(outcome: CommandResult, path: Str) {
  expect outcome.exit_code == 0
  size = (read_file_bytes(path) else panic("nothing was saved")).size
  advice = outcome.stderr.strip_prefix("The cloth is in {path}. ") else panic("it isn't named")
  if size <= 5_000_000 {
    expect advice == "Open it in a browser.\n"
  } else {
    millions = (F64(size) / 1e6).round()
    expect advice == "It is {millions} MB, so a browser may not play it.\n"
  }
}

test "the advice suits the cloth's size, however the lesson was chosen" with scenarios {
  distance = each(5, 600)
  (choice, path) = each(("", "cloth.svg"), ("--watch Hare -o a.svg", "a.svg"))
  with_tool(() => {
    expect_fair_advice(run_command("--pupils 1 --years 2000 -d {distance} {choice}"), path)
  })
}

// Saves a cloth of this many bytes, most of whose characters take two.
fn save_bytes(size: Int) -> u8 {
  svg = "×".repeat(size / 2) + " ".repeat(size % 2)
  save(svg, cli.read<Options>(program)) catch _ { return 3 }
  0
}

test "the advice changes just past five million bytes, and gives the nearest million"
    with scenarios {
  size = 500_000 * each(1, 10, 11, 12, 21) + each(-1, 0, 1)
  scenarios.run(() => save_bytes(size), autostart: false, () => {
    expect_fair_advice(run_command(""), "cloth.svg")
    expect read_file_bytes("cloth.svg")?.size == size
  })
}

test "a planet thousands of light-years away is taught" with scenarios {
  with_tool(() => {
    outcome = run_command("--pupils 2 --distance 2500 --years 20000")
    expect outcome.exit_code == 0
    expect outcome.stderr
      == "The cloth is in cloth.svg. It is 31 MB, so a browser may not play it.\n"
    expect outcome.stdout == """
      Nine Is Not Prime: 2 pupils, 2,500 light-years away, 15% static, seed 8

         Teacher  Habits        Taught  Mean years  Quickest  Stale corrections
      1  Hare     leap+correct     2/2      5063.0      5054                  -
      2  Worrier  repeat+warn      2/2      5170.0      5167         893 of 898
      3  Parrot   repeat           2/2      5241.5      5241                  -
      4  Plodder  plod             2/2      5350.0      5348                  -
      4  Tutor    plod+triage      2/2      5350.0      5348                  -
      6  Pedant   correct          2/2     13026.5     10020       4677 of 4692

      Quickest lesson: Hare taught Shodok in 5054 years.
        Year 2500  every number there is
        Year 2501  the odd numbers
        Year 2505  the odd numbers, except 21
        Year 2506  three, and the neighbors of the sixes, except 25
        Year 2510  three, and the neighbors of the sixes, except 25 and 49
        Year 2514  numbers that won't lie in seven rows or fewer
        Year 2549  the primes
      Shodok sent back 823, 827 and 859, which Earth had never sent.

      """
  })
}

test "a teacher who only warns teaches nobody, however long it's given" with scenarios {
  with_tool(() => {
    outcome = run_command("--pupils 2 -t Crow=warn --years 20000")
    expect outcome.exit_code == 0
    expect outcome.stderr == "The cloth is in cloth.svg. Open it in a browser.\n"
    expect outcome.stdout == """
      Nine Is Not Prime: 2 pupils, 5 light-years away, 15% static, seed 8

         Teacher  Habits        Taught  Mean years  Quickest  Stale corrections
      1  Plodder  plod             2/2        43.5        42                  -
      2  Tutor    plod+triage      2/2        45.5        43           10 of 12
      3  Hare     leap+correct     2/2        46.0        43           13 of 18
      4  Pedant   correct          2/2        60.0        56           12 of 27
      5  Worrier  repeat+warn      2/2        60.5        58           16 of 21
      6  Parrot   repeat           2/2       131.5       125                  -
      7  Crow     warn             0/2           -         -     34020 of 34025

      Quickest lesson: Plodder taught Shodok in 42 years.
        Year   5  every number there is
        Year   6  the odd numbers
        Year   8  the odd numbers, except 9
        Year  10  three, and the neighbors of the sixes
        Year  13  three, and the neighbors of the sixes, except 25
        Year  15  numbers that won't lie in two, three or five rows
        Year  19  numbers that won't lie in two, three or five rows, except 49
        Year  25  numbers that won't lie in seven rows or fewer
        Year  34  the primes
      Shodok sent back 191, 197 and 211, which Earth had never sent.

      """
  })
}
