#!/bin/sh
# Lessons that drag on for many years have to take seconds, and not minutes.
set -eu

# Each run takes a few seconds. Some pupil must never get there, or it would show nothing.
check_long_run() {
  timeout 40 "$PROGRAM" "$@" > standings || { echo "too slow, or failed: $*"; exit 1; }
  grep -Eq ' (0/[0-9]+|[0-9]/12) ' standings
}

check_long_run --static 70 --years 100000
