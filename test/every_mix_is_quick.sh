#!/bin/sh
# Whatever the mix of habits, lessons that drag on for many years have to take seconds, not minutes.
set -eu

# Each run takes a few seconds. Some pupil must never get there, or it would show nothing.
check_long_run() {
  timeout 40 "$PROGRAM" "$@" > standings || { echo "too slow, or failed: $1 $2"; exit 1; }
  grep -Eq ' (0/[0-9]+|[0-9]/12) ' standings
}

# One teacher for each mix of habits.
teachers=
for habit in $("$PROGRAM" --habits | cut -d ' ' -f 1); do
  for teacher in $teachers; do teachers="$teachers $teacher+$habit"; done
  teachers="$teachers --teacher=$habit"
done

check_long_run --static 0 --years 100000 --pupils 1 $teachers
check_long_run --static 90 --years 50000 --pupils 1 $teachers
check_long_run --opening 2,499,997 --years 100000 --pupils 1 $teachers
check_long_run --static 70 --years 100000
check_long_run --static 95 --years 100000 --pupils 1 --watch Hare
grep -q '^Watching: Hare had not taught Shodok after 100000 years' standings

# Whatever the habits, a year mustn't cost much more because the numbers have grown large. They do
# when a planet is far, since the lesson goes on long after the pupil has understood, and when a
# pupil is stuck. The far planet's cloth would fill 330 MB.
timeout 40 "$PROGRAM" --distance 26000 --years 100000 --pupils 1 $teachers -o /dev/null > standings ||
  { echo "too slow, or failed: --distance 26000"; exit 1; }
check_long_run --years 1000000 --static 0 --pupils 3 $teachers
