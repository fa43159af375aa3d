#!/bin/sh
# Runs the built program, $PROGRAM, in an empty folder, and reads its cloth with a real XML parser.
set -eu

check_cloth() {
  python3 - "$1" <<'PYTHON'
import re, sys
import xml.etree.ElementTree as tree

text = open(sys.argv[1], encoding="utf-8").read()
ids = [element.get("id") for element in tree.fromstring(text).iter() if element.get("id")]
assert len(ids) == len(set(ids)), "an id is used twice"
assert set(re.findall(r'(?:href="|url\()#(\w+)', text)) == set(ids), "an id is missing or unused"
assert not re.search(r"NaN|\binf\b|about:invalid", text), "a value was lost"
assert "@keyframes roll" in text and 'class="roller"' in text, "it isn't animated"
PYTHON
}

# The same options give the same standings and the same cloth.
"$PROGRAM" > first
"$PROGRAM" -o again.svg > second
cmp first second
cmp cloth.svg again.svg
grep -q '^Quickest lesson' first
check_cloth cloth.svg

"$PROGRAM" -d 1 -s 0 -t '</text>&"=plod+warn' -o near.svg > /dev/null
check_cloth near.svg

"$PROGRAM" --opening 2,499,997 --watch Parrot -o chosen.svg > /dev/null
check_cloth chosen.svg

# This is about as far as the usual thousand years allow.
"$PROGRAM" -d 450 -s 40 -o far.svg > /dev/null
check_cloth far.svg

# A watched lesson has a cloth even if every lesson failed, however far away the planet is.
for distance in 600 9223372036854775807; do
  "$PROGRAM" -d $distance -t '<&>=warn' --watch '<&>' -o failed.svg > /dev/null
  check_cloth failed.svg
done

"$PROGRAM" --help | grep -q -- --distance
"$PROGRAM" --help | grep -q -- --opening

# Whatever it prints, it exits with 3 if that can't be written.
for option in --seed=1 --habits --help; do
  status=0
  "$PROGRAM" "$option" > /dev/full 2> /dev/null || status=$?
  [ "$status" = 3 ] || { echo "$option exits with $status on a full disk"; exit 1; }
done

# The most pupils that are allowed all get their lessons.
status=0
"$PROGRAM" --pupils 100000 --years 1 > crowd 2> /dev/null || status=$?
[ "$status" = 1 ] || { echo "100,000 pupils exit with $status"; exit 1; }
diff - crowd <<'OUTPUT'
Nine Is Not Prime: 100,000 pupils, 5 light-years away, 15% static, seed 8

   Teacher  Habits          Taught  Mean years  Quickest  Stale corrections
1  Parrot   repeat        0/100000           -         -                  -
1  Plodder  plod          0/100000           -         -                  -
1  Pedant   correct       0/100000           -         -                  -
1  Hare     leap+correct  0/100000           -         -                  -
1  Worrier  repeat+warn   0/100000           -         -                  -
1  Tutor    plod+triage   0/100000           -         -                  -
OUTPUT
