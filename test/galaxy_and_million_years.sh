#!/bin/sh
# The center of the galaxy, and a million years of a teacher who only warns, are the longest runs
# that have been asked for. Each has to give exactly these results in under a minute.
set -eu

# This counts the processor's time, so it doesn't matter what else the machine is doing.
ulimit -t 60

check_run() {
  "$PROGRAM" "$@" -o /dev/null > seen 2>&1 || { echo "too slow, or failed: $*"; exit 1; }
  diff - seen
}

check_run --distance 26000 --years 100000 <<'OUTPUT'
Nine Is Not Prime: 12 pupils, 26,000 light-years away, 15% static, seed 8

   Teacher  Habits        Taught  Mean years  Quickest  Stale corrections
1  Hare     leap+correct   12/12     52058.0     52028                  -
2  Worrier  repeat+warn    12/12     52510.6     52496     54050 of 54070
3  Parrot   repeat         12/12     52640.4     52631                  -
4  Plodder  plod           12/12     53171.4     53166                  -
4  Tutor    plod+triage    12/12     53171.4     53166                  -
6  Pedant   correct         0/12           -         -   172009 of 172090

Quickest lesson: Hare taught Drura in 52028 years.
  Year 26000  every number there is
  Year 26001  the odd numbers
  Year 26006  odd numbers in waltz time: three beats and a rest, except 27
  Year 26009  numbers that won't lie in two, three or five rows
  Year 26010  numbers that won't lie in two, three or five rows, except 49
  Year 26014  numbers that won't lie in seven rows or fewer
  Year 26026  the primes
Drura sent back 211, 223 and 227, which Earth had never sent.
The cloth is in /dev/null. It is 330 MB, so a browser may not play it.
OUTPUT

check_run -t Crow=warn --years 1000000 <<'OUTPUT'
Nine Is Not Prime: 12 pupils, 5 light-years away, 15% static, seed 8

   Teacher  Habits        Taught  Mean years  Quickest     Stale corrections
1  Plodder  plod           12/12        46.7        41                     -
2  Tutor    plod+triage    12/12        46.9        40              56 of 71
3  Hare     leap+correct   12/12        56.6        41             81 of 106
4  Worrier  repeat+warn    12/12        58.9        44             87 of 107
5  Pedant   correct        12/12        64.5        44             66 of 152
6  Parrot   repeat         12/12       131.3       122                     -
7  Crow     warn            0/12           -         -  10199305 of 10199326

Quickest lesson: Tutor taught Palix in 40 years.
  Year   5  every number there is
  Year   6  the odd numbers
  Year   8  odd numbers in waltz time: three beats and a rest
  Year  10  three, and the neighbors of the sixes
  Year  15  three, and the neighbors of the sixes, except 35
  Year  21  three, and the neighbors of the sixes, except 35 and 49
  Year  22  numbers that won't lie in two, three or five rows, except 49
  Year  28  numbers that won't lie in seven rows or fewer
  Year  33  the primes
Palix sent back 173, 179 and 191, which Earth had never sent.
The cloth is in /dev/null. Open it in a browser.
OUTPUT
