#!/bin/sh
# Suspends a run on a real disk. Another waits for it, and its hidden folder is deleted meanwhile.
set -eu

saving='' waiting=''
trap 'kill -KILL $saving $waiting 2> /dev/null || true' EXIT
fail() { echo "$*"; exit 1; }

mkdir 'our walls'
echo old > 'our walls/wall-r01-c01.svg'

# Once the save has begun, it has seconds of work left.
"$PROGRAM" --count 10000000 --color divisors --paper a4 --across 3 --out 'our walls/wall.svg' \
  > report 2> err &
saving=$!
while [ "$(ls -A 'our walls')" = wall-r01-c01.svg ] && [ ! -s err ]; do sleep 0.01; done
kill -STOP $saving

# The same folder, spelled another way, takes the same turns.
"$PROGRAM" --count 9 --paper a4 --out './our walls/./other.svg' > other_report 2> other_err &
waiting=$!
sleep 12
[ ! -s other_report ] || fail "it didn't wait"

rm -r 'our walls'/.saving~*
kill -CONT $saving
code=0
wait $saving || code=$?
saving=''
[ $code = 1 ] && [ ! -s report ] && [ "$(wc -l < err)" -eq 1 ] && grep -q wall-r0 err \
  || fail "it exited with $code: $(cat err)"
echo old | cmp - 'our walls/wall-r01-c01.svg'

wait $waiting
waiting=''
echo 'primewall: waiting for another run that is saving sheets in ./our walls/.' | cmp - other_err \
  || fail "$(cat other_err)"
[ "$(ls -A 'our walls' | wc -l)" -eq 2 ] && [ -f 'our walls/other-r01-c01.svg' ] \
  || fail "it left" $(ls -A 'our walls')
