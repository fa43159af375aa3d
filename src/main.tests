// These tests run the real main on a simulated machine.
import server/scenarios { CommandResult, read_file, run_command, write_file }
import ./lesson { teach }
import ./tournament { Triumph }

fn with_tool(scene: fn()) { scenarios.run(main, autostart: false, scene) }

test "the standings and the story of the usual tournament" with scenarios {
  with_tool(() => {
    outcome = run_command("")
    expect outcome.exit_code == 0
    expect outcome.stdout == """
      Nine Is Not Prime: 12 pupils, 5 light-years away, 15% static, seed 8

         Teacher  Habits        Taught  Mean years  Quickest  Stale corrections
      1  Plodder  plod           12/12        46.7        41                  -
      2  Tutor    plod+triage    12/12        46.9        40           56 of 71
      3  Hare     leap+correct   12/12        56.6        41          81 of 106
      4  Worrier  repeat+warn    12/12        58.9        44          87 of 107
      5  Pedant   correct        12/12        64.5        44          66 of 152
      6  Parrot   repeat         12/12       131.3       122                  -

      Quickest lesson: Tutor taught Palix in 40 years.
        Year   5  every number there is
        Year   6  the odd numbers
        Year   8  odd numbers in waltz time: three beats and a rest
        Year  10  three, and the neighbors of the sixes
        Year  15  three, and the neighbors of the sixes, except 35
        Year  21  three, and the neighbors of the sixes, except 35 and 49
        Year  22  numbers that won't lie in two, three or five rows, except 49
        Year  28  numbers that won't lie in seven rows or fewer
        Year  33  the primes
      Palix sent back 173, 179 and 191, which Earth had never sent.

      """
  })
}

test "numbers out of range are refused" with scenarios {
  with_tool(() => {
    for arguments in ["-d 0", "-d -1", "-d 1.5", "-s 101", "-s -1", "--pupils 0", "--years 0"] {
      outcome = run_command(arguments)
      expect outcome.exit_code == 2 and outcome.stdout == ""
    }
  })
}

test "a count that's refused is never said to start from 0" with scenarios {
  option = each("--pupils", "--years")
  with_tool(() => {
    for (count, reason) in [
      (-1, "must be at least 1"),
      (0, "must be at least 1"),
      (1 << 32, "is too large"),
    ] {
      expect run_command("{option} {count}")
        == CommandResult { exit_code: 2, stderr: "nine: {option}: {reason} (see --help)\n" }
    }
  })
}

test "one year isn't called years" with scenarios {
  with_tool(() => {
    expect run_command("--years 1").stderr.contains("within 1 year. ")
    expect run_command("--pupils 1 -s 100").stderr.contains("within 1000 years. ")
  })
}

test "when no lesson succeeds, it prints the standings and says so" with scenarios {
  with_tool(() => {
    for arguments in ["--static 100", "--distance 9223372036854775807", "--years 1"] {
      outcome = run_command("--pupils 2 {arguments}")
      expect outcome.exit_code == 1
      expect outcome.stdout.count("0/2") == 6
      expect outcome.stderr.contains("no lesson succeeded")
      expect read_file("cloth.svg") is none
    }
  })
}

test "an added teacher competes, and a copy of a regular ties with it" with scenarios {
  with_tool(() => {
    lines = run_command("-t Sage=warn+plod -t plod --years 200").stdout
      .lines()
      .map(line => { line.words().map(word => "{word}").join(" ") })
    expect lines[3].starts_with("1 Sage plod+warn 12/12")
    plodder = lines.first_where(line => line.contains(" Plodder ")) else panic("it's a regular")
    expect lines.has(plodder.replace("Plodder", "plod"))
  })
}

test "the habits are listed on request, and after a wrong one" with scenarios {
  with_tool(() => {
    expect run_command("--habits").stdout.contains("plod     sends the next three primes\n")
    outcome = run_command("-t Sage=shout")
    expect outcome.exit_code == 2 and outcome.stdout == ""
    expect outcome.stderr.contains(
      "--teacher: \"shout\" isn't a habit. Choose from repeat, plod, leap"
    )
  })
}

test "the cloth of the quickest lesson is saved" with scenarios {
  with_tool(() => {
    expect run_command("--years 60").exit_code == 0
    expect read_file("cloth.svg")?.contains("Tutor teaches Palix") == true

    expect run_command("--years 60 -t <b>&=plod+warn -o other.svg").exit_code == 0
    expect read_file("other.svg")?.contains("&lt;b&gt;&amp; teaches") == true
  })
}

// cloth.tests reads such a cloth back. This ties it to the command line and the file.
test "the saved cloth and the story are those of the quickest lesson for these options"
    with scenarios {
  // In the first, Plodder ties with Tutor, who entered later but stands higher.
  (distance, static, seed) = each((2, 40, 1), (9, 5, -4))
  planets = tournament.discover_planets(3, distance, static, seed)
  expect planets.all(planet => planet.sky.distance == distance and planet.sky.static == static)
  var candidates = List<((Int, Int, Int), Triumph)>()
  for teacher in recipe.field(["Sage=leap+warn"]) {
    lessons = planets.map(planet => teach(teacher.habits, planet.character, planet.sky, 90))
    years = lessons.filter_map(lesson => lesson.success_year())
    for lesson in lessons {
      year = lesson.success_year() else continue
      candidates.push(((year, -years.size, years.sum()), Triumph { teacher, lesson, year }))
    }
  }

  (_, expected) = candidates.min_by(each => each.0) else panic("somebody should succeed")
  with_tool(() => {
    write_file("cloth.svg", "an older cloth")
    outcome =
      run_command("-d {distance} -s {static} --seed {seed} --pupils 3 --years 90 -t Sage=leap+warn")
    expect outcome.exit_code == 0 and outcome.stdout.ends_with(report.story(expected))
    expect read_file("cloth.svg") == cloth.svg(expected.teacher, expected.lesson)
  })
}

test "a lesson that takes 40 years succeeds within 40 years" with scenarios {
  with_tool(() => {
    outcome = run_command("--years 40")
    expect outcome.exit_code == 0 and outcome.stdout.contains("Tutor taught Palix in 40 years.")
  })
}

test "a year too few leaves an older cloth alone, and a teacher's failures out of its mean"
    with scenarios {
  with_tool(() => {
    // The usual quickest lesson takes 40 years.
    write_file("cloth.svg", "an older cloth")
    expect run_command("--years 39").exit_code == 1
    expect read_file("cloth.svg") == "an older cloth"

    outcome = run_command("--years 40")
    expect outcome.exit_code == 0
    rows = outcome.stdout.lines().map(line => line.words().map(word => "{word}").join(" "))
    expect rows[3].starts_with("1 Tutor plod+triage 1/12 40.0 40 ")
    expect rows[4] == "2 Parrot repeat 0/12 - - -" and rows[8].starts_with("2 Worrier ")
  })
}

test "a cloth that can't be saved is an error" with scenarios {
  with_tool(() => {
    outcome = run_command("--years 60 -o nowhere/cloth.svg")
    expect outcome.exit_code == 3 and outcome.stderr.contains("no such file or folder")
  })
}

test "a teacher who didn't enter is refused, with the names of those who did" with scenarios {
  with_tool(() => {
    outcome = run_command("-t Sage=plod --watch {each("tutor", "Owl", "plod")} --planet 1")
    expect outcome.exit_code == 2 and outcome.stdout == "" and read_file("cloth.svg") is none
    expect outcome.stderr.contains("Parrot, Plodder, Pedant, Hare, Worrier, Tutor, Sage (")
  })
}

test "a planet that isn't listening is refused, with the range" with scenarios {
  with_tool(() => {
    outcome = run_command("--pupils 3 --planet {each("4", "0", "-1", "x", "9".repeat(30))}")
    expect outcome.exit_code == 2 and outcome.stdout == "" and read_file("cloth.svg") is none
    expect outcome.stderr.contains("--planet: must be from 1 to 3 (")
  })
}

test "a table of the kept lessons follows the standings" with scenarios {
  with_tool(() => {
    expect run_command("--pupils 3 --years 50 --watch Pedant --planet 2").stdout.contains("""
      17 of 23

      Teacher  Planet  Pupil  Understood  Years  Found  Last theory
      Pedant        2  Mbewa          47      -      0  the primes

      """)
  })
}
