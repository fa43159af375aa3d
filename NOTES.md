# Notes

## Open questions
None.

## Rules that must always hold
1. Nobody acts on a message before it arrives.
2. Every teacher faces the same pupils and the same static, and has the same opening.
3. A lesson succeeds only when the pupil sends back primes it was never told. A failed lesson is never
   shown as a success.
4. A pupil believes the simplest rule that fits what it has heard.
5. No teacher says or implies anything false about a number.
6. The cloth shows the quickest lesson of those kept, which is all of them unless `--watch` or
   `--planet` is given. It leaves out no change of theory and no prime found, and its halves match only
   where the pupil is right.
7. The standings don't depend on what's watched, and the table, story and cloth show the very lessons
   that the standings counted.
8. While a cloth is printing, the roller and its banner are in view in any page at least 600 pixels
   high.

## Other rules
These are the ones that neither SPEC.md nor README.md gives.

### Options
- Distances are whole light-years. A number too large to store is refused: 2^32 or more years, or 2^63
  or more light-years.
- `--opening` allows spaces around its numbers. If it has several faults, the message names one.
- An added teacher with no name is called by its habits.
- Teachers' names are the same, for `--teacher` and for `--watch`, if they differ only in extra spaces,
  invisible characters or how an accent was typed. Case counts.
- A wrong `--watch` or `--planet` is refused before the tournament, with the teachers' names or the
  range.

### Lessons
- The first signal leaves in year 0, and a lesson's time is the year in which its third prime reaches
  Earth. A lesson whose time is exactly `--years` succeeds.
- Static never changes a number, and the listener knows when it has drowned a year.
- Earth mentions 2 only if it's in the opening.
- No habit acts until the opening's third prime has gone, so an answer that arrives by then isn't
  corrected. After that, habits take turns in a fixed order (warn, repeat, plod, leap), whatever order
  they're given in. A correction interrupts for a year. `correct` makes `triage` redundant.
- `repeat` rests at the opening's gaps, whenever it says those primes again.
- A pupil first answers in its third year of listening, and then every year. Its answers only go up.
- If two theories are equally simple, a pupil takes the one that an average pupil finds simpler.
- "Mean years" covers only the lessons that succeeded. Teachers who tie share a rank.

### The cloth
- In deciding where a failed lesson's cloth stops, a prime is found in the year that it reaches Earth.
  If there was no theory and no prime, the count starts at year 0. The hem gives the years that the
  lesson ran, and what the pupil believed at the end.
- A cloth that would take over two minutes at the usual pace is printed in 114 seconds.
- After the printing, resting on the hem and going back to the head take 6 seconds, or what's left of
  the two minutes. Until then, the page can't be scrolled down.
- The roller settles 620 pixels down the page, or 140 above its bottom if that's higher. The cloth
  isn't scaled to fit, so a narrow page has to be scrolled sideways.
- A year has one caption, and a change of theory comes first, but a prime found is always captioned too.
- A block that would have over 169 tiles, or over 23 along a side, is drawn with 8 columns, and
  8 rows at most.
- A large cloth's size is given to the nearest million bytes, with a half rounded up, and no comma.
- The cloth replaces any file of that name. A run that saves no cloth leaves an older one alone.
