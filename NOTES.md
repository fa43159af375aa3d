# Notes

## Open questions
None.

## Rules that must always hold
1. Nobody acts on a message before it arrives.
2. Every teacher faces the same pupils and the same static.
3. A lesson succeeds only when the pupil sends back primes it was never told.
4. A pupil believes the simplest rule that fits what it has heard.
5. No teacher says or implies anything false about a number.
6. The cloth shows the quickest lesson of those kept, which is all of them unless `--watch` or
   `--planet` is given. Its halves match only where the pupil is right.
7. Watching changes nothing. The standings are the same, and the table, story and cloth show the very
   lessons that the standings counted.
8. A cloth leaves out no change of theory and no prime found.
9. A failed lesson is never shown as a success.
10. Every teacher in a run has the same opening.
11. Naming the usual opening, `--opening 3,5,7`, changes only the first line of the output.
12. While a cloth is printing, the roller and its banner are in view in any page at least 600 pixels
    high.

## Other rules
- "Never told" means never sent by Earth, heard or not, by the year that the prime came back. A lucky
  prime doesn't count: the pupil's theory has to be right when it sends it.
- We put no upper limit on distance or years. Only a number too large to store is refused:
  2^32 or more years, or 2^63 or more light-years.
- Static never changes a number. It drowns a year's signal, and the listener knows that it did. Each
  planet and each direction has its own static.
- Distances are whole light-years. The first signal leaves in year 0, and a lesson's time is the year
  in which its third prime reaches Earth. A lesson whose time is exactly `--years` succeeds.
- Earth mentions 2 only if it's in the opening. The pupil's large square on the cloth never shows it.
- `repeat` rests at the opening's gaps too, whenever it says those primes again.
- No habit acts until the opening's third prime has gone, so an answer that arrives by then isn't
  corrected. That takes an opening with two gaps, and a planet one light-year away.
- `--opening` allows spaces around its numbers. If it has several faults, the message names one.
- A teacher's habits take turns in a fixed order (warn, repeat, plod, leap), whatever order they're
  given in. A correction interrupts for a year. `correct` makes `triage` redundant.
- When a pupil hears two primes in rising order, with no static or silence between them, it concludes
  that the numbers in between aren't Earth's.
- A pupil first answers in its third year of listening, and then every year. Its answers only go up.
- A pupil knows ten rules. If two theories are equally simple, it takes the one that an average pupil
  finds simpler.
- "Mean years" covers only the lessons that succeeded. Teachers who tie share a rank.
- If lessons tie for quickest, the cloth goes to the higher teacher, and then to the earlier planet.
- An added teacher with no name is called by its habits. Two teachers can't share a name. Names
  that differ only in extra spaces, invisible characters or how an accent was typed are the same name.
- `--watch` matches a name in the same way, so case counts. `--planet` counts from 1, in the order that
  settles ties. A wrong one is refused before the tournament, with the teachers' names or the range.
- If every kept lesson failed, the one with the most primes found is shown. Ties go to the earlier row.
- A failed lesson's cloth runs through the last year in which the theory changed or a prime was found
  (0 if none), plus twice the distance, plus 10, or through `--years` if that's sooner. Its hem says
  that it failed, after how many years, and what the pupil believed at the end. A prime is found in
  the year that it reaches Earth.
- A year takes 1.5 seconds to print, unless the cloth would then take over two minutes, in which case
  it's printed in 114 seconds.
- The roller settles 620 pixels down the page, or 140 above its bottom if that's higher. The cloth
  isn't scaled to fit, so a narrow page has to be scrolled sideways.
- After the printing, the view rests on the hem and goes back to the head. That takes 6 seconds, or
  what's left of the two minutes. Until then, the page can't be scrolled down.
- A year has one caption, and a change of theory comes first, but a prime found is always captioned too.
- The key to the colors and shapes is at the cloth's head, above the title.
- A block that would have over 169 tiles, or over 23 along a side, is drawn with 8 columns, and
  8 rows at most.
- A large cloth's size is given to the nearest million bytes, with a half rounded up, and no comma.
- The cloth replaces any file of that name. If no lesson succeeds and none is watched, an older cloth
  is left alone.
