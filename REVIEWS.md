# Reviews

## 2027-01-07, at 8a467c7
One bug, of speed. I found no wrong answer and no lost data.

### Bug: a very distant planet takes minutes
- **Input:** `tmp/main --distance 26000 --years 100000`, which is the center of the galaxy. NOTES.md
  puts no limit on either number.
- **Right answer:** the same standings and cloth, in seconds. test/long.sh says that long lessons
  "have to take seconds, and not minutes", and README.md warns only of memory and the cloth's size.
  Nearby planets get through more years far sooner: `--static 100 --years 100000` takes 27 s.
- **What it did:** it printed nothing for nearly three minutes, and finished in 169 s and 172 s on
  two runs. The time grows much faster than the lessons do: 3 s at 2,500 light-years, 10 s at 5,000
  and 33 s at 10,000. The work isn't needed, since a scratch build gave the same bytes in 26 s.

### For the owner to decide
README.md names both gaps, so I don't count them as bugs.
- **Should a huge cloth be shortened, or come with a warning?** It grows by 6 to 12 KB for each year
  shown, even for a nearby planet. `--static 99 --years 100000 --watch Hare` saves 314 MB, and the
  run above saves 330 MB. Both just say "Open it in a browser". In Chromium with no GPU, a lesson of
  41 years played at 51 frames a second, one of 200 years at 9, and one of 928 years at 3.
- **Should a count that can't fit in memory be refused?** `--pupils 4294967295` is accepted, and then
  stops at once with "The program ran out of memory" and exit code 102, which README.md doesn't list.

### What I tried
- The 16 given cases, which all match.
- About 30 odd or wrong openings, 26 odd teachers' names (markup, emoji, right-to-left, invisible),
  and the edges of the other options.
- 1,500 random mixes of opening, habits, distance, static and years, each with and without `--watch`.
  The standings, rows and stories agreed, and every cloth was valid XML. Read back from the cloth,
  Earth began with the opening, said nothing false, and passed over no prime without a rest.
- Saving to a folder, to a missing folder, through a link, and from four runs at once to one file.
- Cloths in Chromium, both playing and with reduced motion, for 2,3,5, for 2,499,997 and for
  983,991,997. The roller stayed in view, even on a lesson of 928 years.
- 10,000 pupils, and 100,000 years in storms of 80% to 100%. None took over 43 s or 1.5 GB.
