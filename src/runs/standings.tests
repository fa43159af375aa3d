// The standings and the story, in runs that watch nothing.
import server/scenarios { read_file, run_command, write_file }
import ../main { with_tool }

// The lines of a table, with one space between words, so that its columns' widths don't matter.
fn squeezed_lines(printed: Str) -> List<Text> {
  printed.lines().map(line => line.words().map(word => "{word}").join(" "))
}

test "the standings and the story of the usual tournament" with scenarios {
  with_tool(() => {
    outcome = run_command("")
    expect outcome.exit_code == 0
    expect outcome.stdout == """
      Nine Is Not Prime: 12 pupils, 5 light-years away, 15% static, seed 8

         Teacher  Habits        Taught  Mean years  Quickest  Stale corrections
      1  Plodder  plod           12/12        46.7        41                  -
      2  Tutor    plod+triage    12/12        46.9        40           56 of 71
      3  Hare     leap+correct   12/12        56.6        41          81 of 106
      4  Worrier  repeat+warn    12/12        58.9        44          87 of 107
      5  Pedant   correct        12/12        64.5        44          66 of 152
      6  Parrot   repeat         12/12       131.3       122                  -

      Quickest lesson: Tutor taught Palix in 40 years.
        Year   5  every number there is
        Year   6  the odd numbers
        Year   8  odd numbers in waltz time: three beats and a rest
        Year  10  three, and the neighbors of the sixes
        Year  15  three, and the neighbors of the sixes, except 35
        Year  21  three, and the neighbors of the sixes, except 35 and 49
        Year  22  numbers that won't lie in two, three or five rows, except 49
        Year  28  numbers that won't lie in seven rows or fewer
        Year  33  the primes
      Palix sent back 173, 179 and 191, which Earth had never sent.

      """
  })
}

test "an added teacher competes, and a copy of a regular ties with it" with scenarios {
  with_tool(() => {
    lines = squeezed_lines(run_command("-t Sage=warn+plod -t plod --years 200").stdout)
    expect lines[3].starts_with("1 Sage plod+warn 12/12")
    plodder = lines.first_where(line => line.contains(" Plodder ")) else panic("it's a regular")
    expect lines.has(plodder.replace("Plodder", "plod"))
  })
}

test "a lesson that takes 40 years succeeds within 40 years" with scenarios {
  with_tool(() => {
    outcome = run_command("--years 40")
    expect outcome.exit_code == 0 and outcome.stdout.contains("Tutor taught Palix in 40 years.")
  })
}

test "a year too few leaves an older cloth alone, and a teacher's failures out of its mean"
    with scenarios {
  with_tool(() => {
    // The usual quickest lesson takes 40 years.
    write_file("cloth.svg", "an older cloth")
    expect run_command("--years 39").exit_code == 1
    expect read_file("cloth.svg") == "an older cloth"

    outcome = run_command("--years 40")
    expect outcome.exit_code == 0
    rows = squeezed_lines(outcome.stdout)
    expect rows[3].starts_with("1 Tutor plod+triage 1/12 40.0 40 ")
    expect rows[4] == "2 Parrot repeat 0/12 - - -" and rows[8].starts_with("2 Worrier ")
  })
}

test "when no lesson succeeds, it prints the standings and says so" with scenarios {
  with_tool(() => {
    for arguments in ["--static 100", "--distance 9223372036854775807", "--years 1"] {
      outcome = run_command("--pupils 2 {arguments}")
      expect outcome.exit_code == 1
      expect outcome.stdout.count("0/2") == 6
      expect outcome.stderr.contains("no lesson succeeded")
      expect read_file("cloth.svg") is none
    }
  })
}

test "one year isn't called years" with scenarios {
  with_tool(() => {
    expect run_command("--years 1").stderr.contains("within 1 year. ")
    expect run_command("--pupils 1 -s 100").stderr.contains("within 1000 years. ")
  })
}

test "a planet thousands of light-years away is taught" with scenarios {
  with_tool(() => {
    outcome = run_command("--pupils 2 --distance 2500 --years 20000")
    expect outcome.exit_code == 0
    expect outcome.stderr
      == "The cloth is in cloth.svg. It is 31 MB, so a browser may not play it.\n"
    expect outcome.stdout == """
      Nine Is Not Prime: 2 pupils, 2,500 light-years away, 15% static, seed 8

         Teacher  Habits        Taught  Mean years  Quickest  Stale corrections
      1  Hare     leap+correct     2/2      5063.0      5054                  -
      2  Worrier  repeat+warn      2/2      5170.0      5167         893 of 898
      3  Parrot   repeat           2/2      5241.5      5241                  -
      4  Plodder  plod             2/2      5350.0      5348                  -
      4  Tutor    plod+triage      2/2      5350.0      5348                  -
      6  Pedant   correct          2/2     13026.5     10020       4677 of 4692

      Quickest lesson: Hare taught Shodok in 5054 years.
        Year 2500  every number there is
        Year 2501  the odd numbers
        Year 2505  the odd numbers, except 21
        Year 2506  three, and the neighbors of the sixes, except 25
        Year 2510  three, and the neighbors of the sixes, except 25 and 49
        Year 2514  numbers that won't lie in seven rows or fewer
        Year 2549  the primes
      Shodok sent back 823, 827 and 859, which Earth had never sent.

      """
  })
}

test "a teacher who only warns teaches nobody, however long it's given" with scenarios {
  with_tool(() => {
    outcome = run_command("--pupils 2 -t Crow=warn --years 20000")
    expect outcome.exit_code == 0
    expect outcome.stderr == "The cloth is in cloth.svg. Open it in a browser.\n"
    expect outcome.stdout == """
      Nine Is Not Prime: 2 pupils, 5 light-years away, 15% static, seed 8

         Teacher  Habits        Taught  Mean years  Quickest  Stale corrections
      1  Plodder  plod             2/2        43.5        42                  -
      2  Tutor    plod+triage      2/2        45.5        43           10 of 12
      3  Hare     leap+correct     2/2        46.0        43           13 of 18
      4  Pedant   correct          2/2        60.0        56           12 of 27
      5  Worrier  repeat+warn      2/2        60.5        58           16 of 21
      6  Parrot   repeat           2/2       131.5       125                  -
      7  Crow     warn             0/2           -         -     34020 of 34025

      Quickest lesson: Plodder taught Shodok in 42 years.
        Year   5  every number there is
        Year   6  the odd numbers
        Year   8  the odd numbers, except 9
        Year  10  three, and the neighbors of the sixes
        Year  13  three, and the neighbors of the sixes, except 25
        Year  15  numbers that won't lie in two, three or five rows
        Year  19  numbers that won't lie in two, three or five rows, except 49
        Year  25  numbers that won't lie in seven rows or fewer
        Year  34  the primes
      Shodok sent back 191, 197 and 211, which Earth had never sent.

      """
  })
}
