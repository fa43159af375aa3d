#!/bin/sh
# Runs the built program, $PROGRAM, in an empty folder.
set -eu

"$PROGRAM" > first
"$PROGRAM" > second
cmp first second
grep -q '^Quickest lesson' first

"$PROGRAM" --help | grep -q -- --distance
