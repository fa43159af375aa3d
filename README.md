# Nine Is Not Prime

Earth sends three, five, seven. Years later the planet, delighted, answers nine.

This command is a toy about teaching when every answer comes years late. It runs a tournament in which
simple radio teachers try to get the primes across to alien pupils. It prints the standings, and saves
the quickest lesson as an animated SVG, which looks like a length of wax-print cloth coming slowly off
a roller.

## Running a tournament
Build the program and run it, from the top of this project:

    stet build
    tmp/main

It prints this:

    Nine Is Not Prime: 12 pupils, 5 light-years away, 15% static, seed 8

       Teacher  Habits        Taught  Mean years  Quickest  Stale corrections
    1  Plodder  plod           12/12        46.7        41                  -
    2  Tutor    plod+triage    12/12        46.9        40           56 of 71
    3  Hare     leap+correct   12/12        56.6        41          81 of 106
    4  Worrier  repeat+warn    12/12        58.9        44          87 of 107
    5  Pedant   correct        12/12        64.5        44          66 of 152
    6  Parrot   repeat         12/12       131.3       122                  -

    Quickest lesson: Tutor taught Palix in 40 years.
      Year   5  every number there is
      Year   6  the odd numbers
      Year   8  odd numbers in waltz time: three beats and a rest
      Year  10  three, and the neighbors of the sixes
      Year  15  three, and the neighbors of the sixes, except 35
      Year  21  three, and the neighbors of the sixes, except 35 and 49
      Year  22  numbers that won't lie in two, three or five rows, except 49
      Year  28  numbers that won't lie in seven rows or fewer
      Year  33  the primes
    Palix sent back 173, 179 and 191, which Earth had never sent.
    The cloth is in cloth.svg. Open it in a browser.

Each of six teachers gave a lesson to each of twelve pupils. The standings say how many pupils a
teacher taught, how many years that took on average and at best, and how many of the corrections that
arrived were no longer needed. Below them is the story of the quickest lesson, with each theory that
the pupil took up. Open cloth.svg in a browser to see that lesson play.

Here are some other things to try:

    tmp/main --distance 12 --static 40 --seed 3 --out stormy.svg
    tmp/main --teacher Sage=plod+warn         # adds a teacher of your own
    tmp/main --habits                         # says what each habit does
    tmp/main --opening 2,3,5                  # opens with these, in place of 3, 5, 7
    tmp/main -t Crow=warn --watch Crow        # lists one teacher's lessons, and shows its best
    tmp/main --watch Parrot --planet 3        # shows just that lesson

`--help` lists all the options. The same options always give the same result.

## The game
Each side sends one number a year. Earth sends either a prime, or a correction: a rectangle that
shows that nine is three by three. Static drowns some years completely.

A **pupil** believes the simplest rule that fits what it has heard, such as "the odd numbers, except
9 and 15". Exceptions make a rule less simple, until another is better, and each pupil has its own
taste. It answers with numbers that fit its theory, further and further ahead.

A **teacher** is a set of habits: `repeat`, `plod`, `leap`, `warn`, `correct` and `triage`. Six
teachers always compete, and some mixes beat them all. Two teachers can't share a name.

Every teacher begins with the same **opening**, which is 3, 5, 7 unless `--opening` gives three
different primes below 1000, in rising order. Its habits carry on from the third, but `warn` always
begins at 9. If the opening passes over a prime, as 3,7,13 does, Earth rests a year at each gap.
Otherwise the pupil would conclude that 5 and 11 aren't prime.

A **lesson succeeds** when Earth has heard three primes that it never sent, from a pupil who by then
believed in the primes. Teachers rank by how many pupils they taught, and then by how quickly. A
correction is *stale* if the pupil had outgrown the mistake when it arrived.

## Watching a lesson
`--watch TEACHER` keeps one teacher's lessons, `--planet N` keeps one planet's, and together they keep
one lesson. After the standings comes a row for each: the year in which the pupil *understood*, the
*years* that the lesson took, how many primes it *found* that counted, and its *last theory*.

The story and the cloth are of the quickest lesson kept or, if all failed, of the one with the most
primes found. A failed lesson's cloth stops a round trip and ten years after the last change of theory
or prime found, or at `--years` if that's sooner, and its hem says how the lesson ended.

## Reading the cloth
Open it in a browser. The view follows the roller, rests on the hem, and goes back to the head, all
within two minutes. Then you can scroll through the whole cloth. The roller, its banner and then the
hem stay in view in any page that's at least 600 pixels high. If your system asks for reduced motion,
you get the finished cloth at once. Time runs downward, with Earth on the left, and there's a key at
the top.

- Signals are ribbons across the indigo: gold and orange from Earth, red for corrections, green from
  the pupil, and white for the primes that it found. A ribbon that ends in cracks was lost to static.
- A prime is a rosette with that many petals and rays. Any other number is a block of that many tiles,
  or of a few larger ones if they'd be too fine to see.
- The left border is our pattern, and the right one is the same pattern as the pupil sees it. Its
  mistakes are purple, and the large square shows the smallest from three up. When it understands,
  the borders match.

## Limits
Earth keeps trying for 1,000 years, unless `--years` gives another number. `--pupils` can be 100,000
at most. Distance and years have no such limit, so a run can take a long time or use up the memory.

`--distance 26000 --years 100000` takes about 10 seconds, and `-t Crow=warn --years 1000000` takes
about 25. Beyond those, the time grows faster than the years.

Every year of every lesson is kept in memory, so 10,000 pupils take about 1 GB, and so do 100,000
years in which nobody learns. A high opening makes lessons longer: with 983,991,997, those pupils take
3 GB. With the usual options, 100,000 pupils take about 10 GB.

The cloth grows by about 12 KB for each light-year, and more in a storm. Past a few hundred
light-years, a browser has trouble playing it. A cloth of over 5,000,000 bytes is still saved whole,
but the program gives its size and warns that it may not play.

## Exit codes
| Code | Meaning |
|-|-|
| 0 | The program did what was asked. |
| 1 | No lesson succeeded within `--years`, and none was watched. The standings are printed, but no cloth is saved. |
| 2 | An option was wrong. |
| 3 | The program couldn't write its output or save the cloth. |
| 102 | The program ran out of memory, and says so. The operating system may kill it first. |

## What's proved
The compiler proves these rules for any habits, opening, pupil, distance and static.
- **Nobody acts on a message before it arrives.** Each side hears nothing until light has had time to
  cross, and then just what the other sent that long ago, or static. What a side sends, and what the
  pupil believes, depend on the other side only through what has been heard so far.
- **Every teacher faces the same pupils and the same static.** Each teacher gives one lesson on each
  planet, to a pupil who starts fresh, and no lesson affects another. Static depends only on the
  planet, the year and the direction.
- **Every teacher has the same opening.** Each lesson begins with the opening's three primes, with
  nothing between them but a year's rest wherever they skip a prime. Any three rising primes below
  1000 are accepted as an opening, and no other numbers are.
- **A lesson succeeds only with three different primes.** A prime counts if the pupil's theory was
  right when it sent it, Earth heard it, and Earth hadn't sent it by the year that it arrived. Every
  such prime is counted, and the lesson ends when the third arrives. It fails only if `--years` runs
  out first.
- **A pupil believes the simplest theory that fits what it knows,** and its answers fit that theory.
  It knows what it has heard and, if it hears 7 and then 11 with no static or silence between them,
  that 8, 9 and 10 aren't Earth's. It knows nothing else. "Simplest" goes by that pupil's own taste,
  among ten rules, each with the exceptions that it would need.
- **No teacher misleads.** What it sends as a prime is one, what it corrects isn't, and whenever it
  jumps over a prime, it rests a year first. So a pupil is right about every number that it has heard,
  and about each exception that it makes.
- **The standings** go by the fewest failures, and then by the fewest years.
- **The lessons kept for watching** are the very ones that the standings counted: all those of the
  teacher and planet chosen, and no others. They're in the standings' order, and then by planet.
- **The lesson chosen to be shown** is one that the teacher named really gave. It's the quickest of
  those kept, which is all of them if nothing is watched. If they all failed, it's the one with the most
  primes found, but a failure is chosen only when something is watched. A tie goes to the higher
  teacher, and then to the earlier planet.
- **The years chosen for a cloth** leave out no change of theory and no prime found. A success keeps
  all its years, and a failure stops as "Watching a lesson" says.
- **The time allowed for a cloth** is two minutes at most. It's printed at 1.5 seconds a year, unless
  the years and the hem together would then take longer than that.
- **The shapes and colors chosen for the pupil's border** match ours while its theory is right. While
  it's wrong, the large square differs.

The proofs are about runs that finish. They don't say how long a run takes, that it fits in memory,
or that any lesson will succeed. Overflow and indexes are checked as the program runs. The last three
rules are proved of what's chosen for the cloth, and drawing it is only tested.

## What's only tested
- Drawing the cloth is only tested. Tests read the SVG back, and compare its borders, ribbons, stamps,
  cracks, captions and banners with the lesson, year by year. They also check its key, its tiles and
  its hem.
- Tests work out the animation's timing, and the roller's place in the window, from the numbers in the
  SVG. If Chromium is installed, a script also plays three cloths in it, in pages from 600 to 900
  pixels high, and checks that the roller, the banner and the hem are in view. No other browser is
  tried.
- Tests run the whole command to check that the options reach the tournament, and that the chosen
  lesson is the one that's told and saved. They check the printed tables, the order of teachers who
  tie, and the warning about a large cloth, with the size that it gives.
- Reading the options is only tested. That covers how `--opening` is read into numbers, and the
  refusal of a wrong opening, of too many pupils and of a name that's taken. A test also checks that
  naming the usual opening, `--opening 3,5,7`, changes only the first line of the output.
- Tests check that `--watch` and `--planet` choose the right teacher and planet, and leave the
  standings alone. They check that a failed lesson's story and cloth never call it a success.
- Tests check that the ten rules mean what their wording says, and how a pupil scores a theory's
  simplicity. They also check what each habit sends, when a pupil answers and how far ahead, and how
  often static strikes.
- One of the wrong rules uses a quick test for primes, and so does a teacher before it corrects an
  answer. Tests compare it with the proved one. Nothing that's proved above depends on its being right.
- Scripts check that the two long runs under "Limits" take less than a minute, as do such runs with
  every mix of habits and a few pupils.

To check all of this, run `stet prove --thorough`, and then `stet test --thorough --scripts`.
