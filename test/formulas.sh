#!/bin/sh
# Makes charts at full size, works out each printed formula, and has `factor` recount its primes.
set -eu
. "$(dirname "$0")/helpers.sh"

if ! command -v factor > /dev/null; then
  echo "this machine has no factor command" > "$SKIP_FILE"
  exit 0
fi

check_chart() {
  "$PROGRAM" "$@" > report

  # Each row becomes "4*n*n + 2*n + 41|LAST_N|PRIMES".
  sed -E '1,4d; s/,//g; s/^[0-9]+ +(.*) 0 to ([0-9]+) +[a-z-]+ +([0-9]+) of .*/\1|\2|\3/
    s/([0-9])n/\1*n/g; s/²/*n/' report > rows
  [ $(wc -l < rows) -eq 5 ]

  while IFS='|' read -r formula last_n primes; do
    found=$(for n in $(seq 0 "$last_n"); do echo $(($formula)); done | factor | grep -c ': [0-9]*$')
    [ "$found" = "$primes" ] || fail "$*: $formula gives $found primes, but the report says $primes"
  done < rows
}

for layout in square hex triangle; do
  check_chart --layout $layout --count 10000000 --color twins --color divisors --out wall.ppm
  grep -qF '664,579 of 10,000,000 prime' report
done

# This range ends at the largest number that's allowed.
check_chart --start 9223372036854765805 --count 10000 --color twins --out wall.svg
