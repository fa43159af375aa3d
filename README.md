# Nine Is Not Prime

Earth sends three, five, seven. Years later the planet, delighted, answers nine.

This command runs a tournament of radio teachers against alien pupils. It prints the standings, and
saves the quickest lesson as an animated SVG: a length of wax print that comes slowly off a roller.

    stet build
    tmp/main                                  # prints the standings, and saves cloth.svg
    tmp/main --distance 12 --static 40 --seed 3 --out stormy.svg
    tmp/main --teacher Sage=plod+warn         # adds a teacher of your own
    tmp/main --habits                         # says what each habit does
    tmp/main --opening 2,3,5                  # opens with these, in place of 3, 5, 7
    tmp/main -t Crow=warn --watch Crow        # lists one teacher's lessons, and shows its best
    tmp/main --watch Parrot --planet 3        # shows just that lesson

`--help` has the other options. The same options always give the same result. It exits with 1, and
saves no cloth, if no lesson succeeds within `--years` (1,000 by default) and none is watched, with 2
for a wrong option, with 3 if it can't write, and with 102 if it runs out of memory.

Long lessons take time: about 10 seconds for `--distance 26000 --years 100000`, and 25 for
`-t Crow=warn --years 1000000`. Beyond those, the time grows faster than the years.

Every year of every lesson is kept in memory, so 10,000 pupils take about 1 GB, and so do 100,000
years in which nobody learns. A high opening makes lessons longer: with 983,991,997, those pupils take
3 GB. `--pupils` can be 100,000 at most, which takes about 10 GB with the usual options. Distance and
years have no such limit, so a run can still use up the memory. It then says "The program ran out of
memory" and exits with 102, unless the operating system kills it first.

The cloth grows by about 12 KB for each light-year, and more in a storm. Past a few hundred
light-years, a browser has trouble playing it. A cloth of over 5,000,000 bytes is still saved whole,
but the program gives its size and warns that it may not play.

## The game
Each side sends one number a year. Earth sends either a prime, or a correction: a rectangle that
shows that nine is three by three. Static drowns some years completely.

A **pupil** believes the simplest rule that fits what it has heard, such as "the odd numbers, except
9 and 15". Exceptions make a rule less simple, until another is better, and each pupil has its own
taste. It answers with numbers that fit its theory, further and further ahead.

A **teacher** is a set of habits: `repeat`, `plod`, `leap`, `warn`, `correct` and `triage`. Six
teachers always compete, and some mixes beat them all.

Every teacher begins with the same **opening**, which is 3, 5, 7 unless `--opening` gives three
different primes below 1000, in rising order. Its habits carry on from the third, but `warn` always
begins at 9. If the opening passes over a prime, as 3,7,13 does, Earth rests a year at each gap.
Otherwise the pupil would conclude that 5 and 11 aren't prime.

A **lesson succeeds** when Earth has heard three primes that it never sent, from a pupil who by then
believed in the primes. Teachers rank by how many pupils they taught, and then by how quickly. A
correction is *stale* if the pupil had outgrown the mistake when it arrived.

## Watching a lesson
`--watch TEACHER` keeps one teacher's lessons, `--planet N` keeps one planet's, and together they keep
one lesson. After the standings comes a row for each: the year in which the pupil *understood*, the
*years* that the lesson took, how many primes it *found* that counted, and its *last theory*.

The story and the cloth are of the quickest lesson kept or, if all failed, of the one with the most
primes found. A failed lesson's cloth stops a round trip and ten years after the last change of theory
or prime found, or at `--years` if that's sooner, and its hem says how the lesson ended.

## Reading the cloth
Open it in a browser. The view follows the roller, rests on the hem, and goes back to the head, all
within two minutes. Then you can scroll through the whole cloth. The roller, its banner and then the
hem stay in view in any page that's at least 600 pixels high. If your system asks for reduced motion,
you get the finished cloth at once. Time runs downward, with Earth on the left, and there's a key at
the top.

- Signals are ribbons across the indigo: gold and orange from Earth, red for corrections, green from
  the pupil, and white for the primes that it found. A ribbon that ends in cracks was lost to static.
- A prime is a rosette with that many petals and rays. Any other number is a block of that many tiles,
  or of a few larger ones if they'd be too fine to see.
- The left border is our pattern, and the right one is the same pattern as the pupil sees it. Its
  mistakes are purple, and the large square shows the smallest from three up. When it understands,
  the borders match.

## What's proved, and what's tested
Proved, for any habits, opening, pupil, distance and static:
- **Nobody acts on a message before it arrives.** Each side hears nothing until light has had time to
  cross, and then just what the other sent that long ago, or static. What a side sends, and what the
  pupil believes, depend on the other side only through what has been heard so far.
- **Every teacher faces the same pupils and the same static.** Each teacher gives one lesson on each
  planet, to a pupil who starts fresh, and no lesson affects another. Static depends only on the
  planet, the year and the direction.
- **Every teacher has the same opening.** Each lesson begins with the opening's three primes, with
  nothing between them but a year's rest wherever they skip a prime. Any three rising primes below
  1000 are accepted as an opening, and no other numbers are.
- **A lesson succeeds only with three different primes.** A prime counts if the pupil's theory was
  right when it sent it, Earth heard it, and Earth hadn't sent it by the year that it arrived. Every
  such prime is counted, and the lesson ends when the third arrives. It fails only if `--years` runs
  out first.
- **A pupil believes the simplest theory that fits what it knows,** and its answers fit that theory.
  It knows what it has heard and, if it hears 7 and then 11 with no static or silence between them,
  that 8, 9 and 10 aren't Earth's. It knows nothing else. "Simplest" goes by that pupil's own taste,
  among ten rules, each with the exceptions that it would need.
- **No teacher misleads.** What it sends as a prime is one, what it corrects isn't, and whenever it
  jumps over a prime, it rests a year first. So a pupil is right about every number that it has heard,
  and about each exception that it makes.
- **The standings** go by the fewest failures, and then by the fewest years.
- **The quickest lesson** is one that the teacher named really gave, and no other succeeded sooner. A
  tie goes to the higher teacher, and then to the earlier planet.
- **The lessons kept for watching** are the very ones that the standings counted: all those of the
  teacher and planet chosen, and no others. The one chosen to be shown is the quickest of them or, if
  all failed, has the most primes found. A tie goes to the earlier row.
- **The years chosen for a cloth** leave out no change of theory and no prime found. A success keeps
  all its years, and a failure stops as "Watching a lesson" says.
- **The time allowed for a cloth** is two minutes at most. It's printed at 1.5 seconds a year, unless
  the years and the hem together would then take longer than that.
- **The shapes and colors chosen for the pupil's border** match ours while its theory is right. While
  it's wrong, the large square differs.

The proofs are about runs that finish. They don't say how long a run takes, that it fits in memory,
or that any lesson will succeed. Overflow and indexes are checked as the program runs. The last three
rules are proved of what's chosen for the cloth, and drawing it is only tested.

Only tested:
- The cloth as it's drawn. Tests read the SVG back, and compare its borders, ribbons, stamps, cracks,
  captions and banners with the lesson, year by year, and check its key, its tiles and its hem. They
  work out the animation's timing, and the roller's place in the window, from its numbers. If Chromium
  is installed, a script also plays three cloths in it, in pages from 600 to 900 pixels high, and
  checks that the roller, the banner and the hem are in view. No other browser is tried.
- How `--opening` is read into numbers, what's said of a wrong one, and that naming 3,5,7 changes only
  the first line.
- That the options reach the tournament, and that the chosen lesson is the one that's told and saved.
- The warning about a large cloth, the size that it gives, and the refusal of too many pupils.
- Which teacher and planet `--watch` and `--planet` choose, that they leave the standings alone, the
  order of the rows, and that a failed lesson's story and cloth never call it a success.
- That the ten rules mean what their wording says, and how a pupil scores a theory's simplicity.
- What each habit sends, when a pupil answers and how far ahead, and how often static strikes.
- The quick test for primes that one of the wrong rules uses, and that a teacher tries on an answer
  before correcting it. Nothing that's proved above depends on its being right.
- That the two long runs above take under a minute, as do such runs with every mix of habits and a
  few pupils.
- The printed tables, the order of teachers who tie, and that no two teachers share a name.
