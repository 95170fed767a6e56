#!/bin/sh
# A run that's stopped leaves the old picture as it was, and nothing beside it.
set -eu

mkdir posters
echo old > posters/wall

expect_untouched() {
  if [ "$code" != "$1" ] || [ "$(ls -A posters)" != wall ] || ! echo old | cmp -s - posters/wall; then
    echo "expected exit code $1 and just the old picture, but got $code and:" $(ls -A posters)
    exit 1
  fi
}

# The signal is sent once the save has begun, which then has seconds of work left.
"$PROGRAM" --count 10000000 --color divisors --out posters/wall > report 2>&1 &
while [ "$(ls -A posters)" = wall ] && [ ! -s report ]; do sleep 0.01; done
kill -TERM $!
code=0
wait $! || code=$?
expect_untouched 143

# These pixels would take a petabyte, which is more than a process can address.
code=0
"$PROGRAM" --count 90000 --cell-size 13000 --top 1000 --min-length 3 --format ppm \
  --out posters/wall 2> report || code=$?
expect_untouched 102
