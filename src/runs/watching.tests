// Runs with --watch or --planet.
import server/scenarios { read_file, run_command }
import ../cloth
import ../main { run_successfully, with_tool }
import ../opening { Opening }
import ../tournament

test "a teacher's lessons are listed, and its quickest is told" with scenarios {
  with_tool(() => {
    expect run_successfully("--pupils 4 --watch Parrot") == """
      Nine Is Not Prime: 4 pupils, 5 light-years away, 15% static, seed 8

         Teacher  Habits        Taught  Mean years  Quickest  Stale corrections
      1  Hare     leap+correct     4/4        43.5        41           23 of 31
      2  Plodder  plod             4/4        45.5        41                  -
      3  Tutor    plod+triage      4/4        46.3        43           19 of 24
      4  Worrier  repeat+warn      4/4        57.5        54           27 of 35
      5  Pedant   correct          4/4        75.0        56           22 of 49
      6  Parrot   repeat           4/4       130.8       122                  -

      Teacher  Planet  Pupil   Understood  Years  Found  Last theory
      Parrot        1  Shodok         118    125      3  the primes
      Parrot        2  Mbewa          131    138      3  the primes
      Parrot        3  Ewa            115    122      3  the primes
      Parrot        4  Zissi          131    138      3  the primes

      Watching: Parrot taught Ewa in 122 years.
        Year   5  every number there is
        Year   6  the odd numbers
        Year  11  odd numbers in waltz time: three beats and a rest
        Year  19  the odd numbers, except 9 and 15
        Year  27  three, and the neighbors of the sixes
        Year  31  numbers that won't lie in two, three or five rows
        Year  55  numbers that won't lie in seven rows or fewer
        Year 115  the primes
      Ewa sent back 2437, 2441 and 2447, which Earth had never sent.

      """
  })
}

test "an added teacher can be watched by another spelling, and a tie goes to the earlier row"
    with scenarios {
  with_tool(() => {
    expect run_successfully("--pupils 3 -t 'Old Crow=warn' --watch 'Old  Crow'") == """
      Nine Is Not Prime: 3 pupils, 5 light-years away, 15% static, seed 8

         Teacher   Habits        Taught  Mean years  Quickest  Stale corrections
      1  Plodder   plod             3/3        42.7        41                  -
      2  Hare      leap+correct     3/3        44.3        41           18 of 24
      3  Tutor     plod+triage      3/3        46.0        43           14 of 17
      4  Worrier   repeat+warn      3/3        58.3        54           22 of 28
      5  Pedant    correct          3/3        59.0        56           17 of 38
      6  Parrot    repeat           3/3       128.3       122                  -
      7  Old Crow  warn             0/3           -         -       2549 of 2555

      Teacher   Planet  Pupil   Understood  Years  Found  Last theory
      Old Crow       1  Shodok           -      -      0  odd numbers in waltz time: three beats and a rest
      Old Crow       2  Mbewa            -      -      0  odd numbers in waltz time: three beats and a rest
      Old Crow       3  Ewa              -      -      0  odd numbers in waltz time: three beats and a rest

      Watching: Old Crow had not taught Shodok after 1000 years.
        Year   5  every number there is
        Year   6  the odd numbers
        Year   8  the odd numbers, except 9
        Year   9  odd numbers in waltz time: three beats and a rest
      Shodok sent back no prime that counted.
      The cloth stops at year 29.

      """
  })
}

test "a planet's lessons are listed in the standings' order, won or lost" with scenarios {
  with_tool(() => {
    expect run_successfully("--pupils 3 --years 50 --planet 2") == """
      Nine Is Not Prime: 3 pupils, 5 light-years away, 15% static, seed 8

         Teacher  Habits        Taught  Mean years  Quickest  Stale corrections
      1  Plodder  plod             3/3        42.7        41                  -
      2  Hare     leap+correct     3/3        44.3        41           18 of 24
      3  Tutor    plod+triage      3/3        46.0        43           14 of 17
      4  Parrot   repeat           0/3           -         -                  -
      4  Pedant   correct          0/3           -         -           14 of 33
      4  Worrier  repeat+warn      0/3           -         -           17 of 23

      Teacher  Planet  Pupil  Understood  Years  Found  Last theory
      Plodder       2  Mbewa          38     45      3  the primes
      Hare          2  Mbewa          42     49      3  the primes
      Tutor         2  Mbewa          40     48      3  the primes
      Parrot        2  Mbewa           -      -      0  three, and the neighbors of the sixes, except 25 and 35
      Pedant        2  Mbewa          47      -      0  the primes
      Worrier       2  Mbewa           -      -      0  odd numbers in waltz time: three beats and a rest, except 15, 21 and 35, but with 17

      Watching: Plodder taught Mbewa in 45 years.
        Year   6  every number there is
        Year   7  the odd numbers
        Year   8  the odd numbers, except 9
        Year  12  the odd numbers, except 9 and 21
        Year  13  three, and the neighbors of the sixes, except 25
        Year  15  three, and the neighbors of the sixes, except 25 and 35
        Year  22  numbers that won't lie in two, three or five rows
        Year  25  numbers that won't lie in seven rows or fewer
        Year  34  numbers that won't lie in seven rows or fewer, except 121
        Year  38  the primes
      Mbewa sent back 227, 229 and 233, which Earth had never sent.

      """
  })
}

test "a teacher and a planet together keep one lesson" with scenarios {
  with_tool(() => {
    expect run_successfully("--pupils 4 -s 60 --watch Pedant --planet 3") == """
      Nine Is Not Prime: 4 pupils, 5 light-years away, 60% static, seed 8

         Teacher  Habits        Taught  Mean years  Quickest  Stale corrections
      1  Worrier  repeat+warn      4/4        96.3        67           23 of 29
      2  Parrot   repeat           4/4       237.0       129                  -
      3  Tutor    plod+triage      4/4       316.8        86            4 of 11
      4  Plodder  plod             3/4       261.3       163                  -
      5  Hare     leap+correct     2/4       232.0       100            7 of 16
      6  Pedant   correct          0/4           -         -            6 of 27

      Teacher  Planet  Pupil  Understood  Years  Found  Last theory
      Pedant        3  Ewa             -      -      0  numbers that won't make an oblong, except 4

      Watching: Pedant had not taught Ewa after 1000 years.
        Year   5  every number there is
        Year   6  the odd numbers
        Year  26  odd numbers in waltz time: three beats and a rest
        Year  27  odd numbers in waltz time: three beats and a rest, except 77
        Year  30  odd numbers in waltz time: three beats and a rest, except 77 and 117
        Year  50  odd numbers in waltz time: three beats and a rest, except 77, 117 and 339
        Year  60  numbers that won't make an oblong, except 4
      Ewa sent back no prime that counted.
      The cloth stops at year 80.

      """
  })
}

test "of failed lessons, the one with the most primes found is told" with scenarios {
  with_tool(() => {
    expect run_successfully("--pupils 4 --years 55 --watch Pedant") == """
      Nine Is Not Prime: 4 pupils, 5 light-years away, 15% static, seed 8

         Teacher  Habits        Taught  Mean years  Quickest  Stale corrections
      1  Hare     leap+correct     4/4        43.5        41           23 of 31
      2  Plodder  plod             4/4        45.5        41                  -
      3  Tutor    plod+triage      4/4        46.3        43           19 of 24
      4  Worrier  repeat+warn      2/4        54.5        54           24 of 32
      5  Parrot   repeat           0/4           -         -                  -
      5  Pedant   correct          0/4           -         -           21 of 47

      Teacher  Planet  Pupil   Understood  Years  Found  Last theory
      Pedant        1  Shodok          55      -      0  the primes
      Pedant        2  Mbewa           47      -      2  the primes
      Pedant        3  Ewa             50      -      1  the primes
      Pedant        4  Zissi            -      -      0  numbers that won't make an oblong, except 4 and 169

      Watching: Pedant had not taught Mbewa after 55 years.
        Year   6  every number there is
        Year   7  the odd numbers
        Year  18  the odd numbers, except 9
        Year  20  the odd numbers, except 9 and 15
        Year  22  odd numbers that can't be counted on whole hands, except 9
        Year  24  odd numbers that can't be counted on whole hands, except 9 and 39
        Year  32  odd numbers in waltz time: three beats and a rest, except 15 and 39
        Year  33  three, and the neighbors of the sixes, except 25 and 121
        Year  37  three, and the neighbors of the sixes, except 25, 121 and 143
        Year  40  three, and the neighbors of the sixes, except 25, 121, 143 and 169
        Year  47  the primes
      Mbewa sent back 311 and 331, which Earth had never sent.
      The cloth stops at year 55.

      """
  })
}

test "a lesson can be watched even if nobody heard anything" with scenarios {
  with_tool(() => {
    expect run_successfully("--pupils 2 -s 100 -d 3 --planet 2") == """
      Nine Is Not Prime: 2 pupils, 3 light-years away, 100% static, seed 8

         Teacher  Habits        Taught  Mean years  Quickest  Stale corrections
      1  Parrot   repeat           0/2           -         -                  -
      1  Plodder  plod             0/2           -         -                  -
      1  Pedant   correct          0/2           -         -                  -
      1  Hare     leap+correct     0/2           -         -                  -
      1  Worrier  repeat+warn      0/2           -         -                  -
      1  Tutor    plod+triage      0/2           -         -                  -

      Teacher  Planet  Pupil  Understood  Years  Found  Last theory
      Parrot        2  Mbewa           -      -      0  -
      Plodder       2  Mbewa           -      -      0  -
      Pedant        2  Mbewa           -      -      0  -
      Hare          2  Mbewa           -      -      0  -
      Worrier       2  Mbewa           -      -      0  -
      Tutor         2  Mbewa           -      -      0  -

      Watching: Parrot had not taught Mbewa after 1000 years.
      Mbewa sent back no prime that counted.
      The cloth stops at year 16.

      """
  })
}

test "a failure after one year, at any distance, can be watched" with scenarios {
  (distance, theories) = each((1, "  Year   1  every number there is\n"), (Int.max_value(), ""))
  with_tool(() => {
    expect run_successfully("--planet 1 --years 1 -d {distance}").ends_with("""
      Watching: Parrot had not taught Shodok after 1 year.
      {theories}Shodok sent back no prime that counted.
      The cloth stops at year 1.

      """)
  })
}

test "watching leaves the standings alone, and saves the cloth of the lesson that they counted"
    with scenarios {
  (focus, name, planet) = each(
    ("--watch Pedant", "Pedant", 2),
    ("--planet 2", "Plodder", 2),
    ("--watch Parrot --planet 4", "Parrot", 4),
  )
  standings = tournament.compete(
    tournament.regulars(),
    Opening.usual(),
    tournament.discover_planets(4, 5, 15, 8),
    55,
  )
  standing = standings.first_where(each => each.entrant.name == name) else panic("it's a regular")
  with_tool(() => {
    plain = run_command("--pupils 4 --years 55").stdout.cut_text("Quickest lesson").0
    expect run_successfully("--pupils 4 --years 55 {focus}").starts_with("{plain}Teacher  Planet")
    expect read_file("cloth.svg") == cloth.svg(standing.entrant, standing.lessons[planet - 1])
  })
}
