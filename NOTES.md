# Notes

## Open questions
- What is a prime that the pupil "was never told", when signals spend years in flight? We take the
  strict reading: Earth had not sent it at all, heard or not, by the year that it came back. It matters
  far away: at 50 light-years Worrier wins, but Plodder and Tutor would if only what the pupil had
  heard counted as told.
- Does a lucky guess count? A pupil who believes in odd numbers sends back 11 and 13 too. We say
  no: a prime counts only if the pupil's theory was right when it sent it. If luck counted,
  Pedant would win the usual tournament, with a pupil who still believes in the odd numbers.
- Should `--distance`, `--pupils` or `--years` have an upper limit? We set none, and give no warning.
  At 2,500 light-years the cloth is 31 MB, and plays at about a frame a second. At 26,000 it's over
  300 MB, and takes a minute and a half to make. Enough pupils or years will use up the memory.

## Rules that must always hold
1. Nobody acts on a message before it arrives.
2. Every teacher faces the same pupils and the same static.
3. A lesson succeeds only when the pupil sends back primes it was never told.
4. A pupil believes the simplest rule that fits what it has heard.
5. No teacher says or implies anything false about a number.
6. The cloth shows the quickest lesson, and its halves match only where the pupil is right.

## Other rules
- Static never changes a number. It drowns a year's signal, and the listener knows that it did. Each
  planet and each direction has its own static.
- Distances are whole light-years. The first signal leaves in year 0, and a lesson's time is the year
  in which its third prime reaches Earth. A lesson whose time is exactly `--years` succeeds.
- Every teacher opens with 3, 5, 7, and nobody on Earth mentions 2.
- A teacher's habits take turns in a fixed order (warn, repeat, plod, leap), whatever order they're
  given in. A correction interrupts for a year. `correct` makes `triage` redundant.
- When a pupil hears two primes in rising order, with no static or silence between them, it concludes
  that the numbers in between aren't Earth's.
- A pupil first answers in its third year of listening, and then every year. Its answers only go up.
- A pupil knows ten rules. If two theories are equally simple, it takes the one that an average pupil
  finds simpler.
- "Mean years" covers only the lessons that succeeded. Teachers who tie share a rank.
- If lessons tie for quickest, the cloth goes to the higher teacher, and then to the earlier planet.
- An added teacher with no name is called by its habits. Two teachers can't share a name. Names
  that differ only in extra spaces, invisible characters or how an accent was typed are the same name.
- The cloth replaces any file of that name. If no lesson succeeds, an older cloth is left alone.
