import ./by_hand
import ./layouts { Layout }

fn ranking_of(chart: Chart, min_length: Int, top: Size) -> List<Streak> {
  rank(chart, Primes(chart.first, chart.last + 1), min_length, top)
}

// Forty rows, so that the middle column is the forty primes of Euler's n² + n + 41.
const euler = Chart { layout: :triangle, first: 41, last: 1640 }

test "Euler's formula wins its triangle" {
  best = ranking_of(euler, 20, 1)[0]
  expect (best.ray.formula.text(), best.primes, best.ray.length) == ("n² + n + 41", 40, 40)
}

test "a ray of just the minimum length is ranked, and one that's a cell short isn't" {
  expect ranking_of(euler, 40, 1)[0].primes == 40
  expect ranking_of(euler, 41, 1).is_empty()
}

test "a range with no primes has no streaks" {
  expect ranking_of(Chart { layout: each(Layout.all), first: 370_262, last: 370_372 }, 3, 5)
    .is_empty()
}

fn richness_by_hand(numbers: [Int]) -> F64 {
  usual = numbers.filter(number => number >= 2).sum(number => min(1.0, 1.0 / F64(number).ln()))
  F64(numbers.count(number => by_hand.is_prime(number))) / usual
}

test "the ranking has the richest rays, with their true counts of primes" (
  layout: Layout,
  first: u16,
  more: u8,
  top: u8,
) {
  chart = Chart { layout, first, last: Int(first) + more }
  scores = rays.find(chart, 4).map(ray => richness_by_hand(ray.numbers(chart)))
  best = scores.filter(score => score > 1.0).sorted_by(score => -score)
  ranked = ranking_of(chart, 4, top)
  expect ranked.size == min(best.size, Int(top))
  for place, streak in ranked {
    expect (F64(streak.richness) / F64(usual_richness) - best[place]).abs() < 0.000001
    expect streak.primes == streak.ray.numbers(chart).count(number => by_hand.is_prime(number))
  }
}
