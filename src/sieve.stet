// Finds the primes in a range with the sieve of Eratosthenes, a piece at a time.
part proofs/sieve

// A piece of this many numbers fits in the processor's cache.
const cached_piece_size = 1 << 16

pub spec fn is_prime(number: Int) -> Bool {
  number >= 2 and every divisor in 2..number { number % divisor != 0 }
}

// Whether `factors` has all the primes that it takes to sieve the numbers below `end`.
spec fn can_sieve(factors: [u32], end: Int) -> Bool {
  (every factor in factors { factor >= 2 }) and every prime in 2..end {
    if is_prime(prime) and prime * prime < end {
      any factor in factors { factor == prime }
    }
  }
}

spec fn crosses_out(factor: Int, number: Int) -> Bool {
  2 <= factor < number and number % factor == 0
}

// Which numbers are prime, in a range that begins at `first`.
pub type Primes { first: Int, flags: List<Bool> }
  claim every at, flag in @flags { flag == is_prime(@first + at) }

// Sieves the numbers from `first` up to, but not including, `end`.
pub fn Primes.new(first: Int, end: Int) -> Primes {
  require 0 <= first <= end

  factors = sieving_primes(end)
  var flags = List<Bool>()
  flags.reserve(end - first)
  while first + flags.size < end {
    from = first + flags.size
    flags.append(sieve_piece(from, min(piece_size(factors), end - from), factors))
  }

  Primes { first, flags }
}

// The number has to be in the range that was sieved.
pub fn Primes.has(self, number: Int) -> Bool {
  claim result == is_prime(number)

  @flags[number - @first]
}

// Every piece costs a division for each factor, so pieces grow when there are many factors.
pub fn piece_size(factors: [u32]) -> Int { max(cached_piece_size, factors.size) }

// Returns the primes whose squares are below `end`, in order. They're sieved in pieces too.
pub fn sieving_primes(end: Int) -> List<u32> {
  claim can_sieve(result, end)

  if end <= 4 { return [] }
  limit = (end - 1).isqrt() + 1
  factors = sieving_primes(limit)
  var found = List<u32>(), from = 0
  while from < limit {
    flags = sieve_piece(from, min(piece_size(factors), limit - from), factors)
    for at, flag in flags {
      invariant lists_primes_below(found, from + at)

      if flag { found.push(u32(from + at)) }
    }

    from += flags.size
  }

  found
}

// Returns whether each of the `size` numbers from `first` on is prime.
fn sieve_piece(first: Int, size: Size, factors: [u32]) -> List<Bool> {
  require first >= 0
  proved require can_sieve(factors, first + size)
  claim result.size == size
  claim every at, flag in result { flag == is_prime(first + at) }

  var flags = List.filled_by(size, at => first + at >= 2)
  for done, factor in factors {
    invariant every at in 0..size { flags[at] == survives(first + at, factors, done) }

    cross_out_multiples(edit flags, first, factor)
  }

  prove every at in 0..size { flags[at] == is_prime(first + at) } by {
    only_primes_survive(first + at, factors, first + size)
  }

  flags
}

// Clears the flags of the multiples of `factor`, apart from `factor` itself.
fn cross_out_multiples(edit flags: [Bool], first: Int, factor: Int) {
  require first >= 0, factor >= 2
  claim every at in 0..flags.size {
    flags[at] == ((old flags)[at] and not crosses_out(factor, first + at))
  }

  // This counts from `first`, since the next multiple itself might not fit in an Int.
  var next = if first <= factor { 2 * factor - first } else { factor - 1 - (first - 1) % factor }
  proof first_multiple(first, factor, next)
  while next < flags.size {
    invariant next >= 0 and crosses_out(factor, first + next)

    // The multiples before `next` are cleared, and nothing else has changed.
    invariant every at in 0..flags.size {
      flags[at] == ((old flags)[at] and not (at < next and crosses_out(factor, first + at)))
    }

    flags[next] = false
    next += factor
  }
}
