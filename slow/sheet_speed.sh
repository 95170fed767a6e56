#!/bin/sh
# A hundred million numbers, 20 across as PPM, take at most twice as long as one picture.
# It needs a quiet machine, so the gate doesn't run it: PROGRAM=out/primewall slow/sheet_speed.sh
set -eu

folder=$(mktemp -d)
trap 'rm -r "$folder"' EXIT

seconds_for() {
  start=$(date +%s)
  "$PROGRAM" --count 100000000 --out "$folder/wall.ppm" "$@" > /dev/null
  echo $(($(date +%s) - start))
}

whole=$(seconds_for)
sheets=$(seconds_for --paper a4 --across 20)
echo "one picture took $whole s, and the sheets took $sheets s"
[ "$sheets" -le $((2 * whole)) ]
