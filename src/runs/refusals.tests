// Runs whose options are wrong, and the help that says what they can be.
import server/scenarios { CommandResult, read_file, run_command }
import ../counts { max_pupils }
import ../main { with_tool }

test "numbers out of range are refused" with scenarios {
  with_tool(() => {
    for arguments in ["-d 0", "-d -1", "-d 1.5", "-s 101", "-s -1", "--pupils 0", "--years 0"] {
      outcome = run_command(arguments)
      expect outcome.exit_code == 2 and outcome.stdout == ""
    }
  })
}

test "a count that's refused is never said to start from 0" with scenarios {
  option = each("--pupils", "--years")
  with_tool(() => {
    for (count, reason) in [
      (-1, "must be at least 1"),
      (0, "must be at least 1"),
      (1 << 32, if option == "--years" { "is too large" } else { "must be at most 100,000" }),
    ] {
      expect run_command("{option} {count}")
        == CommandResult { exit_code: 2, stderr: "nine: {option}: {reason} (see --help)\n" }
    }
  })
}

test "more pupils than memory could hold are refused" with scenarios {
  with_tool(() => {
    expect run_command("--pupils 4294967295") == CommandResult {
      exit_code: 2,
      stderr: "nine: --pupils: must be at most 100,000 (see --help)\n",
    }

    expect read_file("cloth.svg") is none
  })
}

test "any count of pupils over the limit is refused, and the message gives the limit"
    with scenarios {
  count = each(
    "100001",
    "1000000",
    "4294967296",
    "{Int.max_value()}",
    "9".repeat(19),
    "9".repeat(20),
    "9".repeat(50),
  )
  with_tool(() => {
    outcome = run_command("--years 1 --pupils{each(" ", "=")}{count}")
    expect outcome.exit_code == 2 and outcome.stdout == "" and read_file("cloth.svg") is none
    expect outcome.stderr.starts_with("nine: --pupils: must be ")
    expect outcome.stderr.ends_with(" 100,000 (see --help)\n")
  })
}

test "the help gives the limit on pupils" with scenarios {
  with_tool(() => {
    lines = run_command("--help").stdout.lines()
    expect lines.any(line => line.contains("--pupils") and line.contains("100,000"))
  })
}

test "the help and the refusal spell out the limit on pupils that's enforced" with scenarios {
  limit = max_pupils.with_commas()
  with_tool(() => {
    expect run_command("--help").stdout.contains("(from 1 to {limit})")
    expect run_command("--pupils {max_pupils + 1}").stderr.contains("at most {limit} (")
  })
}

test "a wrong opening is refused, with what's wrong" with scenarios {
  with_tool(() => {
    for (opening, reason) in [
      ("5,7,9", "9 is not prime"),
      ("-3,5,7", "-3 is not prime"),
      ("7,5,3", "the primes must be in rising order"),
      ("3,3,5", "3 is given more than once"),
      ("991,997,1009", "1009 is not below 1000"),
      ("2,x,5", "\"x\" is not a prime below 1000"),
      ("2,3", "must be three primes separated by commas, as in 2,3,5"),
    ] {
      expect run_command("--opening {opening}")
        == CommandResult { exit_code: 2, stderr: "nine: --opening: {reason} (see --help)\n" }
      expect read_file("cloth.svg") is none
    }
  })
}

test "--habits says what each habit does, and saves nothing" with scenarios {
  with_tool(() => {
    outcome = run_command("--habits")
    expect outcome.exit_code == 0 and read_file("cloth.svg") is none
    expect outcome.stdout == """
      repeat   says its last three primes again, and then one more
      plod     sends the next three primes
      leap     rests a year, skips three primes, and sends the next three
      warn     sends a square that nobody asked about: 9, 25, 49, 121 and so on
      correct  corrects every wrong answer, however old
      triage   corrects a wrong answer unless it has already corrected a subtler one

      """
  })
}

test "a wrong habit is refused, with the list of habits" with scenarios {
  with_tool(() => {
    outcome = run_command("-t Sage=shout")
    expect outcome.exit_code == 2 and outcome.stdout == ""
    expect outcome.stderr.contains(
      "--teacher: \"shout\" isn't a habit. Choose from repeat, plod, leap"
    )
  })
}

test "a teacher can't take a regular's name" with scenarios {
  with_tool(() => {
    expect run_command("-t Hare=plod") == CommandResult {
      exit_code: 2,
      stderr: "nine: --teacher: there is already a teacher called Hare (see --help)\n",
    }

    expect read_file("cloth.svg") is none
  })
}

test "a teacher who didn't enter is refused, with the names of those who did" with scenarios {
  with_tool(() => {
    outcome = run_command("-t Sage=plod --watch {each("tutor", "Owl", "plod")} --planet 1")
    expect outcome.exit_code == 2 and outcome.stdout == "" and read_file("cloth.svg") is none
    expect outcome.stderr.starts_with("nine: --watch: no teacher has that name. ")
    expect outcome.stderr.contains("Parrot, Plodder, Pedant, Hare, Worrier, Tutor, Sage (")
  })
}

test "a planet that isn't listening is refused, with the range" with scenarios {
  with_tool(() => {
    outcome = run_command("--pupils 3 --planet {each("4", "0", "-1", "x", "9".repeat(30))}")
    expect outcome.exit_code == 2 and outcome.stdout == "" and read_file("cloth.svg") is none
    expect outcome.stderr.contains("--planet: must be from 1 to 3 (")
  })
}
