# Nine Is Not Prime

Earth sends three, five, seven. Years later the planet, delighted, answers nine.

This command runs a tournament of radio teachers against alien pupils. It prints the standings, and
saves the quickest lesson as an animated SVG: a length of wax print that comes slowly off a roller.

    stet build
    tmp/main                                  # prints the standings, and saves cloth.svg
    tmp/main --distance 12 --static 40 --seed 3 --out stormy.svg
    tmp/main --teacher Sage=plod+warn         # adds a teacher of your own
    tmp/main --habits                         # says what each habit does

`--help` has the other options. The same options always give the same result. It exits with 1, and
saves no cloth, if no lesson succeeds within `--years` (1,000 by default), with 2 for a wrong option,
and with 3 if it can't write.

## The game
Each side sends one number a year. Earth sends either a prime, or a correction: a rectangle that
shows that nine is three by three. Static drowns some years completely.

A **pupil** believes the simplest rule that fits what it has heard, such as "the odd numbers, except
9 and 15". Exceptions make a rule less simple, until another is better, and each pupil has its own
taste. It answers with numbers that fit its theory, further and further ahead.

A **teacher** is a set of habits: `repeat`, `plod`, `leap`, `warn`, `correct` and `triage`. Six
teachers always compete, and some mixes beat them all.

A **lesson succeeds** when Earth has heard three primes that it never sent, from a pupil who by then
believed in the primes. Teachers rank by how many pupils they taught, and then by how quickly. A
correction is *stale* if the pupil had outgrown the mistake when it arrived.

## Reading the cloth
Open it in a browser, and scroll down with the roller. Time runs downward, with Earth on the left.
If your system asks for reduced motion, you get the finished cloth at once.

- Signals are ribbons across the indigo: gold and orange from Earth, red for corrections, green from
  the pupil, and white for the primes that it found. A ribbon that ends in cracks was lost to static.
- A prime is a rosette with that many petals and rays. Any other number is a block of that many tiles.
- The left border is our pattern, and the right one is the same pattern as the pupil sees it. Its
  mistakes are purple, and the large square shows the smallest from three up. When it understands,
  the borders match.

## What's proved, and what's tested
Proved:
- Each side hears nothing until light has had time to cross, and then just what the other sent that
  long ago, or static. That they act on nothing else is only tested.
- Each teacher in the standings has one lesson for each planet, under that planet's static, which
  depends only on the year and the direction. That each teacher meets the same pupil there, fresh,
  is only tested.
- A lesson succeeds only with three different primes, each sent by a pupil whose theory was right,
  heard on Earth, and never sent by Earth up to then. That such primes do get counted is only tested.
- The theory that a pupil picks fits every fact that it holds, and no other rule, with the exceptions
  that it would need, is simpler to that pupil. Turning signals into facts is only tested.
- Whatever a teacher sends as a prime is one, and whatever it corrects isn't. That it never misleads
  by leaving a prime out is only tested.
- No lesson's third prime reached Earth sooner than that of the lesson chosen for the cloth.

The habits, the order of the standings, the drawing, the captions and the command line are only tested.
