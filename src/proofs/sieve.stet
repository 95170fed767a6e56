// Why the sieve leaves exactly the primes.
part of sieve

spec fn lists_primes_below(found: [u32], end: Int) -> Bool {
  (every factor in found { factor >= 2 }) and every prime in 2..end {
    if is_prime(prime) {
      any factor in found { factor == prime }
    }
  }
}

// Whether the number is still standing after the first `done` factors.
spec fn survives(number: Int, factors: [u32], done: Int) -> Bool {
  number >= 2 and every at, factor in factors {
    if at < done { not crosses_out(factor, number) }
  }
}

proof fn first_multiple(first: Int, factor: Int, offset: Int) {
  require first >= 0, factor >= 2
  require offset
    == if first <= factor { 2 * factor - first } else { factor - 1 - (first - 1) % factor }
  claim offset >= 0 and crosses_out(factor, first + offset)
  claim every number in first..first + offset { not crosses_out(factor, number) }
}

spec fn has_small_prime_factor(number: Int) -> Bool {
  any prime in 2..number {
    is_prime(prime) and prime * prime <= number and number % prime == 0
  }
}

// A divisor that's too large or isn't prime leads to a smaller one, and that can't go on forever.
proof fn descend_to_prime(number: Int, divisor: Int) {
  require crosses_out(divisor, number)
  decreases divisor
  claim has_small_prime_factor(number)

  quotient = number / divisor
  if quotient < divisor {
    descend_to_prime(number, quotient)
  } else if not is_prime(divisor) {
    prove every smaller in 2..divisor {
      if divisor % smaller == 0 { has_small_prime_factor(number) }
    } by {
      descend_to_prime(number, smaller)
    }
  }
}

proof fn only_primes_survive(number: Int, factors: [u32], end: Int) {
  require can_sieve(factors, end), number < end
  claim survives(number, factors, factors.size) == is_prime(number)

  prove every divisor in 2..number {
    if number % divisor == 0 { has_small_prime_factor(number) }
  } by {
    descend_to_prime(number, divisor)
  }
}
