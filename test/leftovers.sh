#!/bin/sh
# Clears away leftovers on a real disk: the most there can be, odd names and ones that must stay.
set -eu
. "$(dirname "$0")/helpers.sh"

clean() { "$PROGRAM" --count 9 --paper a4 --clean --out "$1"; }

# The largest wall gives way to one sheet.
mkdir most
"$PROGRAM" --count 40000 --min-length 3 --top 606 --paper a4 --across 20 --out most/wall.svg > report
clean most/wall.svg > report
[ "$(tail -n 1 report)" = 'Removed 1,979 leftover sheets.' ] || fail "$(tail -n 1 report)"
[ "$(ls -A most)" = wall-r01-c01.svg ] || fail "it left" $(ls -A most)

# A name that isn't UTF-8 is matched byte for byte.
mkdir odd
name=$(printf 'caf\351')
touch "odd/$name-r02-c01.svg" "odd/$(printf 'caf\350')-r02-c01.svg" odd/café-r02-c01.svg \
  "odd/$(printf 'caf\357\277\275')-r02-c01.svg"
clean "odd/$name.svg" > report
[ "$(tail -n 1 report)" = 'Removed 1 leftover sheet.' ] || fail "$(tail -n 1 report)"
[ ! -e "odd/$name-r02-c01.svg" ] && [ "$(ls -A odd | wc -l)" -eq 4 ] || fail "it left" $(ls -A odd)

# One leftover that can't be removed keeps the whole old wall, whoever runs this.
mkdir stuck
echo old > stuck/wall-r01-c01.svg
echo old > stuck/wall-r02-c01.svg
for make in 'mkdir' 'mkfifo' 'ln -s wall-r02-c01.svg' 'ln -s missing' 'install -m 444 /dev/null'; do
  $make stuck/wall-r03-c01.svg
  expect_exit 1 clean stuck/wall.svg
  [ ! -s out ] && grep -q wall-r03-c01.svg err || fail "$make: $(cat out err)"
  [ "$(ls -A stuck | wc -l)" -eq 3 ] || fail "$make: it left" $(ls -A stuck)
  for row in 01 02; do echo old | cmp - stuck/wall-r$row-c01.svg; done
  rm -rf stuck/wall-r03-c01.svg
done

# The ranking isn't lost if standard output is a leftover.
clean own.svg > own-r02-c01.svg 2> err
[ "$(tail -n 1 err)" = 'Removed 1 leftover sheet.' ] && [ ! -e own-r02-c01.svg ] || fail "$(cat err)"
