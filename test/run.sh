#!/bin/sh
# Tests the output and exit codes of the built program, $PROGRAM. It runs in an empty folder.
set -eu
. "$(dirname "$0")/helpers.sh"

expect_exit 0 "$PROGRAM" --count 1000
expect_text out '168 of 1,000 prime'

# A printed picture is the same as a saved one, and is as long as its header says.
expect_exit 0 "$PROGRAM" --layout hex --color divisors --out wall.ppm
expect_exit 0 "$PROGRAM" --layout hex --color divisors --out - --format ppm
cmp out wall.ppm
expect_text err '78,498 of 1,000,000 prime'
set -- $(head -n 3 wall.ppm)
[ $(wc -c < wall.ppm) -eq $(($(head -n 3 wall.ppm | wc -c) + 3 * $2 * $3)) ]

# /dev/stdout is another name for `-`.
expect_exit 0 "$PROGRAM" --count 9 --out /dev/stdout
[ "$(tail -n 1 out)" = '</svg>' ] || fail "the picture ends with: $(tail -n 1 out)"

expect_exit 1 "$PROGRAM" --count 9 --out missing/wall.svg
expect_text err 'no such file or folder'

# A name that misleads is refused before the sieve, which couldn't get the memory for this count.
echo old > old.png
for name in new.png old.png "$(printf 'wall.\377')" ..; do
  expect_exit 2 "$PROGRAM" --count 4000000000000 --out "$name"
  expect_text err '.svg or .ppm, or else choose a --format'
  [ ! -s out ]
done
[ "$(echo $(ls -A))" = 'err old.png out wall.ppm' ]
echo old | cmp - old.png

# Output that's lost to a full disk is a failure, whichever stream it was for.
if [ -c /dev/full ]; then
  expect_exit 1 sh -c '"$PROGRAM" --count 9 > /dev/full'
  expect_exit 1 sh -c '"$PROGRAM" --count 9 --out wall.svg > /dev/full'
  expect_exit 1 sh -c '"$PROGRAM" --count 9 --out - > /dev/full'
  expect_exit 1 sh -c '"$PROGRAM" --count 9 --out - 2> /dev/full'
fi

expect_exit 0 "$PROGRAM" --help
expect_text out usage
