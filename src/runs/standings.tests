// The standings and the story, in runs that watch nothing.
import server/scenarios { read_file, run_command, write_file }
import ../main { run_successfully, with_tool }

// The lines of a table, with one space between words, so that its columns' widths don't matter.
fn squeezed_lines(printed: Str) -> List<Text> {
  printed.lines().map(line => line.words().map(word => "{word}").join(" "))
}

test "the standings and the story of the usual tournament" with scenarios {
  with_tool(() => {
    outcome = run_command("")
    expect outcome.exit_code == 0
    expect outcome.stdout == """
      Nine Is Not Prime: 12 pupils, 5 light-years away, 15% static, seed 8

         Teacher  Habits        Taught  Mean years  Quickest  Stale corrections
      1  Plodder  plod           12/12        46.7        41                  -
      2  Tutor    plod+triage    12/12        46.9        40           56 of 71
      3  Hare     leap+correct   12/12        56.6        41          81 of 106
      4  Worrier  repeat+warn    12/12        58.9        44          87 of 107
      5  Pedant   correct        12/12        64.5        44          66 of 152
      6  Parrot   repeat         12/12       131.3       122                  -

      Quickest lesson: Tutor taught Palix in 40 years.
        Year   5  every number there is
        Year   6  the odd numbers
        Year   8  odd numbers in waltz time: three beats and a rest
        Year  10  three, and the neighbors of the sixes
        Year  15  three, and the neighbors of the sixes, except 35
        Year  21  three, and the neighbors of the sixes, except 35 and 49
        Year  22  numbers that won't lie in two, three or five rows, except 49
        Year  28  numbers that won't lie in seven rows or fewer
        Year  33  the primes
      Palix sent back 173, 179 and 191, which Earth had never sent.

      """
  })
}

test "a tie for quickest goes to the teacher who stands higher" with scenarios {
  with_tool(() => {
    expect run_successfully("--pupils 3 -d 2 -s 40 --seed 1 --years 90") == """
      Nine Is Not Prime: 3 pupils, 2 light-years away, 40% static, seed 1

         Teacher  Habits        Taught  Mean years  Quickest  Stale corrections
      1  Tutor    plod+triage      3/3        45.7        37            5 of 14
      2  Worrier  repeat+warn      3/3        50.0        48            8 of 15
      3  Hare     leap+correct     3/3        52.3        38            4 of 19
      4  Plodder  plod             2/3        52.0        37                  -
      5  Pedant   correct          1/3        56.0        56            1 of 15
      6  Parrot   repeat           0/3           -         -                  -

      Quickest lesson: Tutor taught Mbepo in 37 years.
        Year   2  every number there is
        Year   3  the odd numbers
        Year   5  odd numbers that aren't square
        Year  14  odd numbers that aren't square, except 35
        Year  29  odd numbers that aren't square, except 35 and 253
        Year  30  odd numbers that aren't square, except 35, 99 and 253
        Year  31  the primes
      Mbepo sent back 389, 397 and 409, which Earth had never sent.

      """
  })
}

test "an added teacher competes, and a copy of a regular ties with it" with scenarios {
  with_tool(() => {
    lines = squeezed_lines(run_command("-t Sage=warn+plod -t plod --years 200").stdout)
    expect lines[3].starts_with("1 Sage plod+warn 12/12")
    plodder = lines.first_where(line => line.contains(" Plodder ")) else panic("it's a regular")
    expect lines.has(plodder.replace("Plodder", "plod"))
  })
}

test "teachers with no name are called by their habits, as they were typed" with scenarios {
  with_tool(() => {
    expect run_successfully("--pupils 3 -t triage+correct -t warn+plod") == """
      Nine Is Not Prime: 3 pupils, 5 light-years away, 15% static, seed 8

         Teacher         Habits          Taught  Mean years  Quickest  Stale corrections
      1  warn+plod       plod+warn          3/3        35.7        35            6 of 20
      2  Plodder         plod               3/3        42.7        41                  -
      3  Hare            leap+correct       3/3        44.3        41           18 of 24
      4  Tutor           plod+triage        3/3        46.0        43           14 of 17
      5  Worrier         repeat+warn        3/3        58.3        54           22 of 28
      6  Pedant          correct            3/3        59.0        56           17 of 38
      6  triage+correct  correct+triage     3/3        59.0        56           17 of 38
      8  Parrot          repeat             3/3       128.3       122                  -

      Quickest lesson: warn+plod taught Shodok in 35 years.
        Year   5  every number there is
        Year   6  the odd numbers
        Year   8  the odd numbers, except 9
        Year  11  three, and the neighbors of the sixes
        Year  12  odd numbers that can't be counted on whole hands, except 9
        Year  14  three, and the neighbors of the sixes, except 25
        Year  16  three, and the neighbors of the sixes, except 25 and 49
        Year  18  numbers that won't lie in two, three or five rows, except 49
        Year  20  numbers that won't lie in two, three or five rows, except 49 and 121
        Year  24  the primes
      Shodok sent back 113, 127 and 137, which Earth had never sent.

      """
  })
}

test "a lesson that takes 40 years succeeds within 40 years" with scenarios {
  with_tool(() => {
    outcome = run_command("--years 40")
    expect outcome.exit_code == 0 and read_file("cloth.svg") is not none
    expect outcome.stderr == "The cloth is in cloth.svg. Open it in a browser.\n"
    expect outcome.stdout == """
      Nine Is Not Prime: 12 pupils, 5 light-years away, 15% static, seed 8

         Teacher  Habits        Taught  Mean years  Quickest  Stale corrections
      1  Tutor    plod+triage     1/12        40.0        40           46 of 60
      2  Parrot   repeat          0/12           -         -                  -
      2  Plodder  plod            0/12           -         -                  -
      2  Pedant   correct         0/12           -         -          39 of 113
      2  Hare     leap+correct    0/12           -         -           66 of 87
      2  Worrier  repeat+warn     0/12           -         -           50 of 70

      Quickest lesson: Tutor taught Palix in 40 years.
        Year   5  every number there is
        Year   6  the odd numbers
        Year   8  odd numbers in waltz time: three beats and a rest
        Year  10  three, and the neighbors of the sixes
        Year  15  three, and the neighbors of the sixes, except 35
        Year  21  three, and the neighbors of the sixes, except 35 and 49
        Year  22  numbers that won't lie in two, three or five rows, except 49
        Year  28  numbers that won't lie in seven rows or fewer
        Year  33  the primes
      Palix sent back 173, 179 and 191, which Earth had never sent.

      """
  })
}

test "a year too few leaves an older cloth alone, and a teacher's failures out of its mean"
    with scenarios {
  with_tool(() => {
    // The usual quickest lesson takes 40 years.
    write_file("cloth.svg", "an older cloth")
    expect run_command("--years 39").exit_code == 1
    expect read_file("cloth.svg") == "an older cloth"

    outcome = run_command("--years 40")
    expect outcome.exit_code == 0
    rows = squeezed_lines(outcome.stdout)
    expect rows[3].starts_with("1 Tutor plod+triage 1/12 40.0 40 ")
    expect rows[4] == "2 Parrot repeat 0/12 - - -" and rows[8].starts_with("2 Worrier ")
  })
}

test "when no lesson succeeds, it prints the standings and says so" with scenarios {
  with_tool(() => {
    for arguments in ["--static 100", "--distance 9223372036854775807", "--years 1"] {
      outcome = run_command("--pupils 2 {arguments}")
      expect outcome.exit_code == 1
      expect outcome.stdout.count("0/2") == 6
      expect outcome.stderr.contains("no lesson succeeded")
      expect read_file("cloth.svg") is none
    }
  })
}

test "one year isn't called years" with scenarios {
  with_tool(() => {
    expect run_command("--years 1").stderr.contains("within 1 year. ")
    expect run_command("--pupils 1 -s 100").stderr.contains("within 1000 years. ")
  })
}

test "a planet thousands of light-years away is taught" with scenarios {
  with_tool(() => {
    outcome = run_command("--pupils 2 --distance 2500 --years 20000")
    expect outcome.exit_code == 0
    expect outcome.stderr
      == "The cloth is in cloth.svg. It is 31 MB, so a browser may not play it.\n"
    expect outcome.stdout == """
      Nine Is Not Prime: 2 pupils, 2,500 light-years away, 15% static, seed 8

         Teacher  Habits        Taught  Mean years  Quickest  Stale corrections
      1  Hare     leap+correct     2/2      5063.0      5054                  -
      2  Worrier  repeat+warn      2/2      5170.0      5167         893 of 898
      3  Parrot   repeat           2/2      5241.5      5241                  -
      4  Plodder  plod             2/2      5350.0      5348                  -
      4  Tutor    plod+triage      2/2      5350.0      5348                  -
      6  Pedant   correct          2/2     13026.5     10020       4677 of 4692

      Quickest lesson: Hare taught Shodok in 5054 years.
        Year 2500  every number there is
        Year 2501  the odd numbers
        Year 2505  the odd numbers, except 21
        Year 2506  three, and the neighbors of the sixes, except 25
        Year 2510  three, and the neighbors of the sixes, except 25 and 49
        Year 2514  numbers that won't lie in seven rows or fewer
        Year 2549  the primes
      Shodok sent back 823, 827 and 859, which Earth had never sent.

      """
  })
}

test "a teacher who only warns teaches nobody, however long it's given" with scenarios {
  with_tool(() => {
    outcome = run_command("--pupils 2 -t Crow=warn --years 20000")
    expect outcome.exit_code == 0
    expect outcome.stderr == "The cloth is in cloth.svg. Open it in a browser.\n"
    expect outcome.stdout == """
      Nine Is Not Prime: 2 pupils, 5 light-years away, 15% static, seed 8

         Teacher  Habits        Taught  Mean years  Quickest  Stale corrections
      1  Plodder  plod             2/2        43.5        42                  -
      2  Tutor    plod+triage      2/2        45.5        43           10 of 12
      3  Hare     leap+correct     2/2        46.0        43           13 of 18
      4  Pedant   correct          2/2        60.0        56           12 of 27
      5  Worrier  repeat+warn      2/2        60.5        58           16 of 21
      6  Parrot   repeat           2/2       131.5       125                  -
      7  Crow     warn             0/2           -         -     34020 of 34025

      Quickest lesson: Plodder taught Shodok in 42 years.
        Year   5  every number there is
        Year   6  the odd numbers
        Year   8  the odd numbers, except 9
        Year  10  three, and the neighbors of the sixes
        Year  13  three, and the neighbors of the sixes, except 25
        Year  15  numbers that won't lie in two, three or five rows
        Year  19  numbers that won't lie in two, three or five rows, except 49
        Year  25  numbers that won't lie in seven rows or fewer
        Year  34  the primes
      Shodok sent back 191, 197 and 211, which Earth had never sent.

      """
  })
}
