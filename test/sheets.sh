#!/bin/sh
# Saves sheets on a real disk: at full size, under odd names, and when it's stopped.
set -eu
. "$(dirname "$0")/helpers.sh"

# One sheet across is the poster's rows in order, and then white.
tall='--count 40000 --min-length 3 --top 300 --theme dark'
"$PROGRAM" $tall --out poster.ppm > report
"$PROGRAM" $tall --paper letter --out strip.ppm > report
for sheet in strip-r*-c01.ppm; do tail -n +4 "$sheet"; done > joined
tail -n +4 poster.ppm > pixels
size=$(wc -c < pixels)
head -c "$size" joined | cmp - pixels
[ "$(tail -c +$((size + 1)) joined | tr -d '\377' | wc -c)" -eq 0 ] || fail "the rest isn't white"

# The most sheets there can be are saved, and one more row is refused.
mkdir most
most='--count 40000 --min-length 3 --paper a4 --across 20 --out most/wall.svg'
expect_exit 2 "$PROGRAM" $most --top 614
grep -q 'need 100 rows' err && [ -z "$(ls -A most)" ] || fail "$(cat err)"
"$PROGRAM" $most --top 606 > report
[ "$(ls -A most | wc -l)" -eq 1980 ] && [ -f most/wall-r99-c20.svg ] || fail "$(tail -n 1 report)"

# Together, SVG sheets are little larger than the poster.
mkdir parts
"$PROGRAM" --color divisors --theme light --out poster.svg > report
"$PROGRAM" --color divisors --paper a4 --across 10 --out parts/wall.svg > report
[ "$(cat parts/* | wc -c)" -le $(($(wc -c < poster.svg) * 11 / 10)) ] || fail "the sheets are too large"

# A name needn't be UTF-8, and its folder may be anywhere.
mkdir odd
ln -s odd link
name=$(printf 'caf\351 1')
(cd parts && "$PROGRAM" --count 9 --paper a0 --out "../link/$name.svg") > report
[ "$(ls -A odd)" = "$name-r01-c01.svg" ] || fail "it saved $(ls -A odd)"

# A sheet isn't saved through a link, which would change some other file.
ln -s ../poster.svg odd/linked-r01-c01.svg
expect_exit 1 "$PROGRAM" --count 9 --paper a0 --out odd/linked.svg
[ "$(wc -l < err)" -eq 1 ] && grep -q 'linked-r01-c01.svg": .*link' err || fail "$(cat err)"
rm odd/linked-r01-c01.svg

# The ranking isn't lost if standard output is a sheet.
"$PROGRAM" --count 9 --paper a0 --out own.svg > own-r01-c01.svg 2> err
cmp own-r01-c01.svg odd/*
cmp err report

# A signal that comes once the save has begun, with seconds of work left, leaves just the old sheet.
mkdir stopped
echo old > stopped/wall-r01-c01.svg
"$PROGRAM" --count 10000000 --color divisors --paper a4 --across 3 --out stopped/wall.svg \
  > printed 2>&1 &
wait_for_save stopped/wall-r01-c01.svg printed
kill -TERM $!
expect_exit 143 wait $!
[ ! -s printed ] || fail "it printed: $(cat printed)"
[ "$(ls -A stopped)" = wall-r01-c01.svg ] || fail "it left" $(ls -A stopped)
echo old | cmp - stopped/wall-r01-c01.svg
