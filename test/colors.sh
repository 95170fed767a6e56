#!/bin/sh
# Reads the colors of the largest numbers from a picture, and checks them against `factor`.
set -eu

if ! command -v factor > /dev/null; then
  echo "this machine has no factor command" > "$SKIP_FILE"
  exit 0
fi

# Forty full rows, which end at the largest number that's allowed.
"$PROGRAM" --start 9223372036854774205 --count 1600 --layout triangle --color twins \
  --color divisors --cell-size 1 --top 0 --out wall.ppm > report

# The two numbers past each end are there to be twins.
seq 9223372036854774203 9223372036854775806 | factor | awk '
  {
    count = 1; repeats = 0
    for (at = 2; at <= NF; at++) {
      repeats++
      if (($at "") != ($(at + 1) "")) { count *= repeats + 1; repeats = 0 }
    }
    counts[NR] = count
  }
  END {
    split("15143c 281a5e 451e78 702380 a02a72 d03a55 f56a2c", bands)
    for (at = 3; at <= NR - 2; at++) {
      band = 1
      for (most = 4; most < counts[at] && band < 7; most *= 2) band++
      if (counts[at] != 2) print bands[band]
      else if (counts[at - 2] == 2 || counts[at + 2] == 2) print "5cf2ff"
      else print "ffe9a8"
    }
  }' > expected

# A triangle reads like a page. Above the key, whatever isn't paper or the title is a cell.
tail -n +4 wall.ppm | od -An -v -tx1 -w3 | tr -d ' ' | grep -v -e 070a14 -e f1f3fa > inked
head -n 1600 inked | cmp - expected
grep -qF "$(grep -c -e 5cf2ff -e ffe9a8 expected) of 1,600 prime" report
