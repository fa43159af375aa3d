// Runs with --opening.
import server/scenarios { read_file, run_command }
import ../cloth
import ../main { run_successfully, with_tool }
import ../opening { Opening }
import ../recipe
import ../tournament
import ../watch

test "the usual opening is named in the first line if it's given" with scenarios {
  with_tool(() => {
    expect run_successfully("--pupils 4 --opening 3,5,7") == """
      Nine Is Not Prime: 4 pupils, 5 light-years away, 15% static, seed 8, opening 3, 5, 7

         Teacher  Habits        Taught  Mean years  Quickest  Stale corrections
      1  Hare     leap+correct     4/4        43.5        41           23 of 31
      2  Plodder  plod             4/4        45.5        41                  -
      3  Tutor    plod+triage      4/4        46.3        43           19 of 24
      4  Worrier  repeat+warn      4/4        57.5        54           27 of 35
      5  Pedant   correct          4/4        75.0        56           22 of 49
      6  Parrot   repeat           4/4       130.8       122                  -

      Quickest lesson: Hare taught Ewa in 41 years.
        Year   5  every number there is
        Year   6  the odd numbers
        Year  10  the odd numbers, except 21
        Year  11  odd numbers in waltz time: three beats and a rest, except 21 and 27
        Year  14  numbers that won't lie in two, three or five rows
        Year  15  numbers that won't lie in seven rows or fewer
        Year  32  the primes
      Ewa sent back 281, 293 and 307, which Earth had never sent.

      """
  })
}

test "naming the usual opening changes only the first line" with scenarios {
  options = each("--pupils 3", "--pupils 2 -d 1 --watch Pedant", "--pupils 2 --years 30 --planet 2")
  with_tool(() => {
    plain = run_successfully("{options} -o cloth.svg")
    named = run_successfully("{options} -o named.svg --opening 3,5,7")
    expect named == plain.replace("seed 8\n", "seed 8, opening 3, 5, 7\n") and named != plain
    expect read_file("named.svg") == read_file("cloth.svg")
  })
}

test "Earth can start at 2, which a pupil treats like any other number" with scenarios {
  with_tool(() => {
    expect run_successfully("--opening 2,3,5") == """
      Nine Is Not Prime: 12 pupils, 5 light-years away, 15% static, seed 8, opening 2, 3, 5

         Teacher  Habits        Taught  Mean years  Quickest  Stale corrections
      1  Plodder  plod           12/12        44.6        42                  -
      2  Tutor    plod+triage    12/12        47.3        41           63 of 78
      3  Worrier  repeat+warn    12/12        54.8        44           77 of 98
      4  Hare     leap+correct   12/12        57.8        41          81 of 127
      5  Parrot   repeat         12/12       134.8       126                  -
      6  Pedant   correct        10/12       176.6        47          80 of 163

      Quickest lesson: Tutor taught Ewa in 41 years.
        Year   5  every number there is
        Year   7  every number there is, except 4
        Year   8  the odd numbers, but with 2
        Year   9  odd numbers in waltz time: three beats and a rest, but with 2
        Year  11  the odd numbers, except 9 and 15, but with 2
        Year  13  numbers that won't lie in two, three or five rows
        Year  29  numbers that won't lie in seven rows or fewer
        Year  34  the primes
      Ewa sent back 223, 227 and 233, which Earth had never sent.

      """
  })
}

test "an added teacher has the chosen opening too" with scenarios {
  with_tool(() => {
    expect run_successfully("--pupils 4 -s 0 --opening 11,13,17 -t Sage=plod+warn") == """
      Nine Is Not Prime: 4 pupils, 5 light-years away, 0% static, seed 8, opening 11, 13, 17

         Teacher  Habits        Taught  Mean years  Quickest  Stale corrections
      1  Sage     plod+warn        4/4        31.5        31           10 of 25
      2  Plodder  plod             4/4        40.0        38                  -
      3  Worrier  repeat+warn      4/4        40.3        39           13 of 29
      4  Tutor    plod+triage      4/4        42.0        40           23 of 28
      5  Pedant   correct          4/4        44.8        42           26 of 49
      6  Hare     leap+correct     4/4        57.0        46           18 of 23
      7  Parrot   repeat           4/4       118.0       110                  -

      Quickest lesson: Sage taught Shodok in 31 years.
        Year   5  every number there is
        Year   6  the odd numbers
        Year   7  the odd numbers, except 15
        Year   8  three, and the neighbors of the sixes
        Year  11  three, and the neighbors of the sixes, except 25
        Year  14  numbers that won't lie in two, three or five rows
        Year  16  numbers that won't lie in two, three or five rows, except 49
        Year  20  numbers that won't lie in two, three or five rows, except 49 and 121
        Year  24  the primes
      Shodok sent back 127, 131 and 137, which Earth had never sent.

      """
  })
}

test "a teacher can be watched with a chosen opening" with scenarios {
  with_tool(() => {
    expect run_successfully("--pupils 3 --opening 101,103,107 --watch Parrot") == """
      Nine Is Not Prime: 3 pupils, 5 light-years away, 15% static, seed 8, opening 101, 103, 107

         Teacher  Habits        Taught  Mean years  Quickest  Stale corrections
      1  Worrier  repeat+warn      3/3        34.7        34           10 of 16
      2  Hare     leap+correct     3/3        61.3        42            8 of 14
      3  Tutor    plod+triage      3/3        72.0        28             7 of 9
      4  Plodder  plod             3/3        96.0        33                  -
      5  Parrot   repeat           3/3       122.3        64                  -
      6  Pedant   correct          2/3       412.5       261           10 of 27

      Teacher  Planet  Pupil   Understood  Years  Found  Last theory
      Parrot        1  Shodok         146    153      3  the primes
      Parrot        2  Mbewa          143    150      3  the primes
      Parrot        3  Ewa             55     64      3  the primes

      Watching: Parrot taught Ewa in 64 years.
        Year   5  every number there is
        Year   6  the odd numbers
        Year   7  odd numbers in waltz time: three beats and a rest
        Year  15  the odd numbers, except 105 and 111
        Year  19  numbers that won't make an oblong, except 121
        Year  55  the primes
      Ewa sent back 953, 971 and 983, which Earth had never sent.

      """
  })
}

test "an opening with two gaps can be taught to the nearest planet" with scenarios {
  with_tool(() => {
    expect run_successfully(
      "--pupils 3 -d 1 -s 0 --opening 3,7,13 -t Echo=repeat+correct --watch Echo"
    ) == """
      Nine Is Not Prime: 3 pupils, 1 light-year away, 0% static, seed 8, opening 3, 7, 13

         Teacher  Habits          Taught  Mean years  Quickest  Stale corrections
      1  Tutor    plod+triage        3/3        32.3        31            6 of 20
      2  Plodder  plod               3/3        34.3        33                  -
      3  Echo     repeat+correct     3/3        41.7        30            7 of 30
      4  Worrier  repeat+warn        3/3        42.7        41           14 of 22
      5  Hare     leap+correct       3/3        44.3        37            6 of 26
      6  Pedant   correct            3/3        53.0        34            7 of 35
      7  Parrot   repeat             3/3       116.3       111                  -

      Teacher  Planet  Pupil   Understood  Years  Found  Last theory
      Echo          1  Shodok          50     53      3  the primes
      Echo          2  Mbewa           39     42      3  the primes
      Echo          3  Ewa             27     30      3  the primes

      Watching: Echo taught Ewa in 30 years.
        Year   1  every number there is
        Year   6  the odd numbers
        Year  11  the odd numbers, except 27
        Year  12  odd numbers in waltz time: three beats and a rest, except 27
        Year  13  three, and the neighbors of the sixes
        Year  16  odd numbers in waltz time: three beats and a rest, except 27 and 39
        Year  17  three, and the neighbors of the sixes, except 49
        Year  18  numbers that won't make an oblong, except 49
        Year  27  the primes
      Ewa sent back 137, 139 and 149, which Earth had never sent.

      """
  })
}

test "a planet can be watched with the highest opening" with scenarios {
  with_tool(() => {
    expect run_successfully("--pupils 2 -d 2 --years 120 --opening 983,991,997 --planet 2") == """
      Nine Is Not Prime: 2 pupils, 2 light-years away, 15% static, seed 8, opening 983, 991, 997

         Teacher  Habits        Taught  Mean years  Quickest  Stale corrections
      1  Worrier  repeat+warn      2/2        21.5        21             2 of 8
      2  Tutor    plod+triage      1/2       105.0       105             0 of 1
      3  Parrot   repeat           0/2           -         -                  -
      3  Plodder  plod             0/2           -         -                  -
      3  Pedant   correct          0/2           -         -             3 of 9
      3  Hare     leap+correct     0/2           -         -             1 of 5

      Teacher  Planet  Pupil  Understood  Years  Found  Last theory
      Worrier       2  Mbewa          15     22      3  the primes
      Tutor         2  Mbewa           -      -      0  numbers that won't make an oblong
      Parrot        2  Mbewa           -      -      0  numbers that won't make an oblong
      Plodder       2  Mbewa           -      -      0  numbers that won't make an oblong
      Pedant        2  Mbewa           -      -      0  numbers that won't make an oblong, except 5041
      Hare          2  Mbewa         117      -      2  the primes

      Watching: Worrier taught Mbewa in 22 years.
        Year   3  every number there is
        Year   4  the odd numbers, except 993 and 995
        Year   5  the odd numbers, except 9, 993 and 995
        Year   9  numbers that won't make an oblong, except 9
        Year  10  numbers that won't make an oblong, except 9 and 25
        Year  15  the primes
      Mbewa sent back 1087, 1091 and 1103, which Earth had never sent.

      """
  })
}

test "the saved cloth is of a lesson with the chosen opening" with scenarios {
  focus = each("", "--watch Sage", "--planet 1")
  entrants = recipe.field(["Sage=plod+warn"])
  planets = tournament.discover_planets(1, 5, 15, 8)
  standings = tournament.compete(entrants, Opening([2, 7, 13]), planets, 90)
  best = watch.to_show(standings, watch.Focus {}) else panic("somebody should succeed")
  expect best.teacher.name == "Sage"
  with_tool(() => {
    outcome = run_command("--pupils 1 --years 90 -t Sage=plod+warn --opening 2,7,13 {focus}")
    expect outcome.exit_code == 0 and read_file("cloth.svg") == cloth.svg(best.teacher, best.lesson)
  })
}
