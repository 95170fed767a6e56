#!/bin/sh
# Suspends a run on a real disk. Another waits for it, and its hidden folder is deleted meanwhile.
set -eu
. "$(dirname "$0")/helpers.sh"

saving='' waiting=''
trap 'kill -KILL $saving $waiting 2> /dev/null || true' EXIT

mkdir 'our walls'
echo old > 'our walls/wall-r01-c01.svg'

# Once the save has begun, it has seconds of work left.
"$PROGRAM" --count 10000000 --color divisors --paper a4 --across 3 --out 'our walls/wall.svg' \
  > report 2> saving_err &
saving=$!
wait_for_save 'our walls/wall-r01-c01.svg' saving_err
kill -STOP $saving

# The same folder, spelled another way, takes the same turns.
"$PROGRAM" --count 9 --paper a4 --out './our walls/./other.svg' > other_report 2> other_err &
waiting=$!
sleep 12
[ ! -s other_report ] || fail "it didn't wait"

rm -r 'our walls'/.saving~*
kill -CONT $saving
expect_exit 1 wait $saving
saving=''
[ ! -s report ] && [ "$(wc -l < saving_err)" -eq 1 ] && grep -q wall-r0 saving_err \
  || fail "it printed: $(cat report saving_err)"
echo old | cmp - 'our walls/wall-r01-c01.svg'

wait $waiting
waiting=''
echo 'primewall: waiting for another run that is saving sheets in ./our walls/.' | cmp - other_err \
  || fail "$(cat other_err)"
[ "$(ls -A 'our walls' | wc -l)" -eq 2 ] && [ -f 'our walls/other-r01-c01.svg' ] \
  || fail "it left" $(ls -A 'our walls')
