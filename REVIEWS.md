# Reviews

## 2027-01-07, at 8a467c7
One bug, of speed. I found no wrong answer and no lost data.

### Bug: a very distant planet takes minutes
- **Input:** `tmp/main --distance 26000 --years 100000`, which is the center of the galaxy. NOTES.md
  puts no limit on either number.
- **Right answer:** the same standings and cloth, in seconds. test/long.sh says that long lessons
  "have to take seconds, and not minutes", and README.md warns only of memory and the cloth's size.
  Nearby planets get through more years far sooner: `--static 100 --years 100000` takes 27 s.
- **What it did:** it printed nothing for nearly three minutes, and finished in 169 s and 172 s on
  two runs. The time grows much faster than the lessons do: 3 s at 2,500 light-years, 10 s at 5,000
  and 33 s at 10,000. The work isn't needed, since a scratch build gave the same bytes in 26 s.

### For the owner to decide
README.md names both gaps, so I don't count them as bugs.
- **Should a huge cloth be shortened, or come with a warning?** It grows by 6 to 12 KB for each year
  shown, even for a nearby planet. `--static 99 --years 100000 --watch Hare` saves 314 MB, and the
  run above saves 330 MB. Both just say "Open it in a browser". In Chromium with no GPU, a lesson of
  41 years played at 51 frames a second, one of 200 years at 9, and one of 928 years at 3.
- **Should a count that can't fit in memory be refused?** `--pupils 4294967295` is accepted, and then
  stops at once with "The program ran out of memory" and exit code 102, which README.md doesn't list.

### What I tried
- The 16 given cases, which all match.
- About 30 odd or wrong openings, 26 odd teachers' names (markup, emoji, right-to-left, invisible),
  and the edges of the other options.
- 1,500 random mixes of opening, habits, distance, static and years, each with and without `--watch`.
  The standings, rows and stories agreed, and every cloth was valid XML. Read back from the cloth,
  Earth began with the opening, said nothing false, and passed over no prime without a rest.
- Saving to a folder, to a missing folder, through a link, and from four runs at once to one file.
- Cloths in Chromium, both playing and with reduced motion, for 2,3,5, for 2,499,997 and for
  983,991,997. The roller stayed in view, even on a lesson of 928 years.
- 10,000 pupils, and 100,000 years in storms of 80% to 100%. None took over 43 s or 1.5 GB.

## 2027-01-07, at a8e3ba5
A second look at the same code, where the first didn't look. One more bug, also of speed. I found no
wrong answer and no lost data.

### Bug: a teacher who only warns takes 12 minutes over a million years
- **Input:** `tmp/main -t Crow=warn --years 1000000`. Crow is README.md's own example. It teaches
  nobody in the usual 1,000 years, so a user may well give it longer. NOTES.md puts no limit on years.
- **Right answer:** the same standings and cloth, in seconds, as test/long.sh asks of lessons that
  drag on. `--static 60 --years 1000000`, where three lessons also run to the end, takes 17 s.
- **What it did:** it printed nothing for 713 s, and then finished, having used 1.4 GB. The time grows
  much faster than the years: 12 s for 100,000, and 93 s for 300,000. A scratch build gave the same
  standings and cloth for the million in 36 s. Up to three other runs shared the four cores.
- It isn't the distant planet's bug again. The scratch build that sped this up changed other code.

### For the owner to decide
- **Should the cloth fit a small laptop's window?** NOTES.md promises only a window of 900 pixels. In
  Chromium with a page of 1366 by 650, the roller is on the bottom edge, and the banner with the
  pupil's current theory is below it, out of sight. The page can't be scrolled while it plays. The
  captions at the side still give each change of theory.

### What I tried
- A model of the game in Python, given only each pupil's name, taste and static, against 1,000 random
  runs (32,000 lessons). The tables, stories and exit codes all agreed. On the 832 cloths, so did the
  captions of theories, primes found, corrections, first answers and static.
- All 63 mixes of habits for 100,000 years with 12 pupils: with the usual options, at one light-year
  with no static, and with 983,991,997. Only `warn` by itself took over a second.
- Measuring the text of 85 cloths in Chromium, one with a long Japanese name. No caption, banner or
  hem was cut off, and no captions overlapped. Also a cloth inside another page, as an `img` and as an
  `object`, and in narrow windows.
- A save that's cut short, which exits with 3 and leaves the old cloth whole. Saving to a named pipe,
  through a dangling link, over a private file, and under very long names and ones that aren't UTF-8.
- Options given twice (the last wins), negative and huge seeds, and numbers such as 4.2, 1,000 and 15%.
