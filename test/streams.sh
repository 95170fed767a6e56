#!/bin/sh
# However the picture's place is named, the picture and the ranking each arrive whole, and apart.
set -eu
. "$(dirname "$0")/helpers.sh"

draw() { "$PROGRAM" --count 100 --cell-size 2 --format $format --out "$1"; }

expect_same() { cmp -s "$1" "$2" || fail "--format $format --out $name: $1 isn't just the $2"; }

ln -s /dev/stdout link_to_stream
ln -s out link_to_file

for format in svg ppm; do
  draw picture > ranking

  for name in - /dev/stdout /dev/fd/1 /dev/fd/3 link_to_stream; do
    draw $name 2> err 3>&1 | cat > piped
    expect_same piped picture
    expect_same err ranking
  done

  for name in - /dev/stdout /dev/fd/1 /dev/fd/3 link_to_stream link_to_file out ./out; do
    draw $name > out 2> err 3>&1
    expect_same out picture
    expect_same err ranking
  done

  for name in /dev/stderr err; do
    draw $name > out 2> err
    expect_same err picture
    expect_same out ranking
  done
done
