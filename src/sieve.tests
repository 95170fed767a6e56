import ./by_hand

fn primes_between(first: Int, end: Int) -> List<Int> {
  primes = Primes(first, end)
  List.filled_by(end - first, at => first + at).filter(number => primes.has(number))
}

expect primes_between(0, 30) == [2, 3, 5, 7, 11, 13, 17, 19, 23, 29]
expect primes_between(7, 7).is_empty()
expect sieving_primes(49) == [2, 3, 5]
expect sieving_primes(50) == [2, 3, 5, 7]

test "the published counts of primes are found, across many pieces" {
  expect primes_between(0, 1_000_000).size == 78_498
  expect sieving_primes(1_000_000_000_000).size == 78_498
}

test "numbers that fool probable-prime tests aren't prime" {
  number = each(561, 2047, 1_373_653, 3_215_031_751, 2_152_302_898_747)
  expect primes_between(number, number + 1).is_empty()
}

test "the sieve agrees with trial division" (start: u32, size: u8) {
  first = Int(start)
  primes = Primes(first, first + size)
  for number in first..first + size { expect primes.has(number) == by_hand.is_prime(number) }
}
