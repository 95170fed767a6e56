// Counts divisors by sieving out prime factors. The number p^a · q^b has (a + 1)(b + 1) divisors.
import ./sieve

// Calls `visit` with each number from `first` up to, but not including, `end`, in order, and with
// its count of divisors.
pub fn each_count(first: Int, end: Int, visit: fn(Int, Int)) {
  require 1 <= first <= end

  factors = sieve.sieving_primes(end)
  var from = first
  while from < end {
    counts = count_piece(from, min(sieve.piece_size(factors), end - from), factors)
    for at, count in counts { visit(from + at, count) }
    from += counts.size
  }
}

fn count_piece(first: Int, size: Size, factors: [u32]) -> List<Int> {
  var counts = List.filled(size, 1)
  var unfactored = List.filled_by(size, at => first + at)
  for factor in factors {
    prime = Int(factor)
    var at = (-first).floor_mod(prime)
    while at < size {
      var exponent = 0
      while unfactored[at] % prime == 0 {
        unfactored[at] /= prime
        exponent += 1
      }

      counts[at] *= exponent + 1
      at += prime
    }
  }

  // What's left has no factor up to its square root, so it's 1 or a prime.
  for at, rest in unfactored {
    if rest > 1 { counts[at] *= 2 }
  }

  counts
}
