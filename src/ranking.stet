// Ranks rays by how surprising their counts of primes are, for numbers of their size.
import ./charts { Chart }
import ./rays { Ray, is_ray }
import ./sieve { Primes }

// Richness and surprise are kept in millionths.
pub const million = 1_000_000

// The richness of a ray that has just the usual number of primes.
const usual_richness = million

// A ray, with the count of primes on it, and two measures of how far that is from the usual count.
pub data Streak { ray: Ray, primes: Int, richness: Int, surprise: Int }

// Returns up to `top` rays that have more primes than usual, with the most surprising first.
pub fn rank(chart: Chart, primes: Primes, min_length: Int, top: Size) -> List<Streak> {
  require min_length >= rays.shortest_ray
  claim every streak in result { streak.ray.length >= min_length }
  claim every streak in result {
    every n in 0..streak.ray.length {
      chart.number_at(streak.ray.cell(n)) == streak.ray.formula.at(n)
    }
  }

  // Each place has a different ray, with its own score and its true count of primes.
  claim result.all_distinct(streak => streak.ray)
  claim every streak in result { is_ray(chart, streak.ray, min_length) }
  claim every streak in result {
    streak == measure(streak.ray, chart, primes) and streak.richness > usual_richness
  }

  claim every streak in result { streak.primes == primes_of_formula(streak.ray) }
  claim result.size <= top and is_in_order(result)

  // A ray that's richer than usual is only left out if every place is taken by one that's as good.
  claim every ray: Ray {
    if is_ray(chart, ray, min_length) {
      streak = measure(ray, chart, primes)
      if streak.richness > usual_richness and not result.has(streak) {
        result.size == top and every kept in result { not outranks(streak, kept) }
      }
    }
  }

  measured = rays.find(chart, min_length).map(ray => measure(ray, chart, primes))
  most_surprising(measured.filter(streak => streak.richness > usual_richness), top)
}

// Of two equally surprising rays, the one that starts at the smaller number comes first.
pub spec fn outranks(one: Streak, other: Streak) -> Bool {
  one.surprise > other.surprise
    or (one.surprise == other.surprise and one.ray.formula.at(0) < other.ray.formula.at(0))
}

pub spec fn is_in_order(streaks: [Streak]) -> Bool {
  every at, streak in streaks {
    every earlier in streaks[..at] { not outranks(streak, earlier) }
  }
}

pub spec fn primes_of_formula(ray: Ray) -> Int {
  range_list(0, ray.length).count(n => sieve.is_prime(ray.formula.at(n)))
}

fn measure(ray: Ray, chart: Chart, primes: Primes) -> Streak {
  claim result.ray == ray
  claim result.primes == ray.numbers(chart).count(number => sieve.is_prime(number))
  claim if is_ray(chart, ray, rays.shortest_ray) { result.primes == primes_of_formula(ray) }

  numbers = ray.numbers(chart)
  prove if is_ray(chart, ray, rays.shortest_ray) {
    every n, number in numbers { number == ray.formula.at(n) }
  }

  found = numbers.count(number => primes.has(number))
  usual = numbers.sum(number => prime_density(number))
  Streak {
    ray,
    primes: found,
    richness: in_millionths(F64(found) / usual),
    surprise: in_millionths((F64(found) - usual) / usual.sqrt()),
  }
}

fn in_millionths(score: F64) -> Int {
  (score * F64(million)).round().to_int() else panic("a ray has a number above 1")
}

// By the prime number theorem, about one in ln(n) of the numbers near n is prime.
fn prime_density(number: Int) -> F64 {
  if number < 2 { 0.0 } else if number == 2 { 1.0 } else { 1.0 / F64(number).ln() }
}

fn most_surprising(streaks: [Streak], top: Size) -> List<Streak> {
  claim result.size == min(top, streaks.size)
  claim every kept in result { streaks.has(kept) }
  claim is_in_order(result)
  claim if streaks.all_distinct(streak => streak.ray) { result.all_distinct(streak => streak.ray) }

  // No ray is left out for a less surprising one.
  claim every streak in streaks {
    result.has(streak)
      or (result.size == top and every kept in result { not outranks(streak, kept) })
  }

  var ranked = streaks.sorted_by(streak => (-streak.surprise, streak.ray.formula.c))
  ranked.truncate(top)
  ranked
}
