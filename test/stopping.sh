#!/bin/sh
# A run that's stopped leaves the old picture as it was, and nothing beside it.
set -eu
. "$(dirname "$0")/helpers.sh"

mkdir posters
echo old > posters/wall

expect_untouched() {
  [ "$(ls -A posters)" = wall ] && echo old | cmp -s - posters/wall \
    || fail "expected just the old picture, but got:" $(ls -A posters)
}

# The signal is sent once the save has begun, which then has seconds of work left.
"$PROGRAM" --count 10000000 --color divisors --out posters/wall > report 2>&1 &
wait_for_save posters/wall report
kill -TERM $!
expect_exit 143 wait $!
expect_untouched

# These pixels would take a petabyte, which is more than a process can address.
expect_exit 102 "$PROGRAM" --count 90000 --cell-size 13000 --top 1000 --min-length 3 --format ppm \
  --out posters/wall
expect_untouched
