import ./by_hand

fn inks_of(first: Int, last: Int, colorings: [Coloring]) -> List<Ink> {
  chart = Chart { layout: :square, first, last }
  choose(chart, primes_around(chart), colorings)
}

expect inks_of(0, 4, [:primes]) == [:not_prime, :not_prime, :prime, :prime, :not_prime]
expect inks_of(0, 4, [:twins]) == [:not_prime, :not_prime, :lone_prime, :twin, :not_prime]

expect inks_of(0, 4, [:twins, :divisors])
  == [:zero_or_one, :zero_or_one, :prime, :twin, :divisors_3]

expect inks_of(2, 3, [:primes, :twins]) == [:prime, :twin]
expect inks_of(2, 3, []) == [:prime, :prime]
expect inks_of(0, 0, [:divisors]) == [:zero_or_one]

test "a prime is a twin even if its partner is off the chart" {
  inks = inks_of(19, 29, [:twins])
  expect (inks[0], inks[4], inks[10]) == (:twin, :lone_prime, :twin)
}

test "a number's count of divisors is in the band that its ink names" {
  first = each(2, 83_000)
  for at, ink in inks_of(first, first + 2000, [:divisors]) {
    count = by_hand.count_divisors(first + at)
    expect (ink == :prime) == (count == 2)
    if ink == :prime { continue }

    (low, high) = ink.meaning.trim_suffix(" divisors").trim_suffix("+").cut('-')
    expect low.to_int() is some(least) and least <= count
    if high is some(digits) { expect digits.to_int() is some(most) and count <= most }
  }
}
