// Ranks rays by how much richer in primes they are than other numbers of their size.
import ./charts { Chart }
import ./rays { Ray }
import ./sieve { Primes }

// The richness of a ray that has just the usual number of primes.
pub const usual_richness = 1_000_000

// A ray, with the count of primes on it.
pub data Streak { ray: Ray, primes: Int, richness: Int }

// Returns up to `top` rays that have more primes than usual, with the richest first.
pub fn rank(chart: Chart, primes: Primes, min_length: Int, top: Size) -> List<Streak> {
  require min_length >= rays.shortest_ray
  claim every streak in result { streak.ray.length >= min_length }
  claim every streak in result {
    every n in 0..streak.ray.length {
      chart.number_at(streak.ray.cell(n)) == streak.ray.formula.at(n)
    }
  }

  measured = rays.find(chart, min_length).map(ray => measure(ray, chart, primes))
  richest(measured.filter(streak => streak.richness > usual_richness), top)
}

fn measure(ray: Ray, chart: Chart, primes: Primes) -> Streak {
  claim result.ray == ray
  claim result.primes == ray.numbers(chart).count(number => sieve.is_prime(number))

  numbers = ray.numbers(chart)
  found = numbers.count(number => primes.has(number))
  ratio = F64(found) / numbers.sum(number => prime_density(number))
  richness = (ratio * F64(usual_richness)).round().to_int() else panic("a ray has a number above 1")
  Streak { ray, primes: found, richness }
}

// By the prime number theorem, about one in ln(n) of the numbers near n is prime.
fn prime_density(number: Int) -> F64 {
  if number < 2 { 0.0 } else if number == 2 { 1.0 } else { 1.0 / F64(number).ln() }
}

// Of two equally rich rays, the one that starts at the smaller number comes first.
fn richest(streaks: [Streak], top: Size) -> List<Streak> {
  claim result.size == min(top, streaks.size)
  claim every kept in result { streaks.has(kept) }
  claim every at in 1..result.size { result[at - 1].richness >= result[at].richness }

  // No ray is left out for a poorer one.
  claim every streak in streaks {
    result.has(streak) or every kept in result { kept.richness >= streak.richness }
  }

  var ranked = streaks.sorted_by(streak => (-streak.richness, streak.ray.formula.c))
  ranked.truncate(top)
  ranked
}
