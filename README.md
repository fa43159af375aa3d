# Nine Is Not Prime

Earth sends three, five, seven. Years later the planet, delighted, answers nine.

This command runs a tournament of radio teachers against alien pupils. It prints the standings, and
saves the quickest lesson as an animated SVG: a length of wax print that comes slowly off a roller.

    stet build
    tmp/main                                  # prints the standings, and saves cloth.svg
    tmp/main --distance 12 --static 40 --seed 3 --out stormy.svg
    tmp/main --teacher Sage=plod+warn         # adds a teacher of your own
    tmp/main --habits                         # says what each habit does
    tmp/main --opening 2,3,5                  # opens with these, in place of 3, 5, 7
    tmp/main -t Crow=warn --watch Crow        # lists one teacher's lessons, and shows its best
    tmp/main --watch Parrot --planet 3        # shows just that lesson

`--help` has the other options. The same options always give the same result. It exits with 1, and
saves no cloth, if no lesson succeeds within `--years` (1,000 by default) and none is watched, with 2
for a wrong option, and with 3 if it can't write.

Every year of every lesson is kept in memory, so 10,000 pupils take about 1 GB, and so do 100,000
years in which nobody learns. A high opening makes lessons longer: with 983,991,997, those pupils take
3 GB. The cloth grows by about 12 KB for each light-year, and more in a storm. Past a few hundred
light-years, a browser has trouble playing it.

## The game
Each side sends one number a year. Earth sends either a prime, or a correction: a rectangle that
shows that nine is three by three. Static drowns some years completely.

A **pupil** believes the simplest rule that fits what it has heard, such as "the odd numbers, except
9 and 15". Exceptions make a rule less simple, until another is better, and each pupil has its own
taste. It answers with numbers that fit its theory, further and further ahead.

A **teacher** is a set of habits: `repeat`, `plod`, `leap`, `warn`, `correct` and `triage`. Six
teachers always compete, and some mixes beat them all.

Every teacher begins with the same **opening**, which is 3, 5, 7 unless `--opening` gives three
different primes below 1000, in rising order. Its habits carry on from the third, but `warn` always
begins at 9. If the opening passes over a prime, as 3,7,13 does, Earth rests a year at each gap.
Otherwise the pupil would conclude that 5 and 11 aren't prime.

A **lesson succeeds** when Earth has heard three primes that it never sent, from a pupil who by then
believed in the primes. Teachers rank by how many pupils they taught, and then by how quickly. A
correction is *stale* if the pupil had outgrown the mistake when it arrived.

## Watching a lesson
`--watch TEACHER` keeps one teacher's lessons, `--planet N` keeps one planet's, and together they keep
one lesson. After the standings comes a row for each: the year in which the pupil *understood*, the
*years* that the lesson took, how many primes it *found* that counted, and its *last theory*.

The story and the cloth are of the quickest lesson kept or, if all failed, of the one with the most
primes found. A failed lesson's cloth stops a round trip and ten years after the last change of theory
or prime found, or at `--years` if that's sooner, and its hem says how the lesson ended.

## Reading the cloth
Open it in a browser. The view follows the roller, rests on the hem, and goes back to the head, all
within two minutes. Then you can scroll through the whole cloth. If your system asks for reduced
motion, you get the finished cloth at once. Time runs downward, with Earth on the left, and there's a
key at the top.

- Signals are ribbons across the indigo: gold and orange from Earth, red for corrections, green from
  the pupil, and white for the primes that it found. A ribbon that ends in cracks was lost to static.
- A prime is a rosette with that many petals and rays. Any other number is a block of that many tiles,
  or of a few larger ones if they'd be too fine to see.
- The left border is our pattern, and the right one is the same pattern as the pupil sees it. Its
  mistakes are purple, and the large square shows the smallest from three up. When it understands,
  the borders match.

## What's proved, and what's tested
Proved, for any habits, opening, pupil, distance and static:
- **Nobody acts on a message before it arrives.** Each side hears nothing until light has had time to
  cross, and then just what the other sent that long ago, or static. All that it sends, and all that
  the pupil believes, is what a new teacher or pupil would from those years' hearing alone.
- **Every teacher faces the same pupils and the same static.** Each teacher stands once, with one
  lesson for each planet, which comes from its own habits, the opening and that planet, and nothing
  else. Static depends only on the planet, the year and the direction. The pupil starts fresh, and
  behaves the same for two teachers until a signal in which they differ has had time to reach it.
- **Every teacher has the same opening.** Each lesson begins with its three primes, with a year's rest
  just where they pass over another, and nothing else is sent in between. A list of numbers is
  accepted as an opening just if it's three rising primes below 1000.
- **A lesson succeeds only with three different primes,** each sent by a pupil whose theory was right,
  heard on Earth, and never sent by Earth up to then. Every such prime is counted, and the lesson ends
  in the year of the third. It fails only if the last year allowed has passed without a third.
- **A pupil believes the simplest theory that fits.** Its facts are just what it has heard, and what
  unbroken runs have passed over. Its theory fits them all, no other rule with the exceptions that it
  would need is simpler to that pupil, and its answers fit its theory. The proof takes the ten rules
  and the measure of simplicity as given. That they match their wording is only tested.
- **No teacher misleads.** What it sends as a prime is one, what it corrects isn't, and it never passes
  over a prime in an unbroken run. So a pupil is right about every number that it has heard, and about
  each exception that it makes.
- **The standings** go by the fewest failures, and then by the fewest years.
- **The lesson chosen as the quickest** is one that the teacher named gave in the tournament, and no
  lesson's third prime reached Earth sooner. A tie goes to the higher teacher, and then to the earlier
  planet.
- **The lessons kept for watching** are the very ones that the standings counted: all those of the
  teacher and planet chosen, and no others. The one chosen to be shown is the quickest of them or, if
  all failed, has the most primes found. A tie goes to the earlier row.
- **The years chosen for a cloth** leave out no change of theory and no prime found. A success keeps
  them all, and a failure stops as "Watching a lesson" says.
- **The time allowed for a cloth** is two minutes at most, and one that can be printed in that time at
  1.5 seconds a year keeps that pace.
- **The look chosen for each square** of the pupil's border is ours if its theory is right. If it's
  wrong, the large square's differs.

The proofs are about runs that finish. They don't rule out running out of memory, and overflow and
indexes are checked as the program runs. Nor do they say that any lesson will succeed.

Only tested:
- The cloth as it's drawn. Tests read the SVG back, and compare its borders, ribbons, stamps, cracks,
  captions and banners with the lesson, year by year, and check its key, its tiles and its hem. They
  work out the animation's timing, and the roller's place in the window, from its numbers, and don't
  play it in a browser.
- How `--opening` is read into numbers, what's said of a wrong one, and that naming 3,5,7 changes only
  the first line.
- That the options reach the tournament, and that the chosen lesson is the one that's told and saved.
- Which teacher and planet `--watch` and `--planet` choose, that they leave the standings alone, the
  order of the rows, and that a failed lesson's story and cloth never call it a success.
- What each habit sends, when a pupil answers and how far ahead, and how often static strikes.
- The quick test for primes that one of the wrong rules uses, and that a teacher tries on an answer
  before correcting it. Nothing that's proved above depends on its being right.
- The printed tables, the order of teachers who tie, and that no two teachers share a name.
