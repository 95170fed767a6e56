import ./by_hand
import ./layouts { Layout }
import ./on_paper { Line }

fn ranking_of(chart: Chart, min_length: Int, top: Size) -> List<Streak> {
  rank(chart, Primes(chart.first, chart.last + 1), min_length, top)
}

// Forty rows, so that the middle column is the forty primes of Euler's n² + n + 41.
const euler = Chart { layout: :triangle, first: 41, last: 1640 }

test "Euler's formula wins its triangle" {
  best = ranking_of(euler, 20, 1)[0]
  expect (best.ray.formula.text(), best.primes, best.ray.length) == ("n² + n + 41", 40, 40)
}

test "a ray of just the minimum length is ranked, and one that's a cell short isn't" {
  expect ranking_of(euler, 40, 1)[0].primes == 40
  expect ranking_of(euler, 41, 1).is_empty()
}

test "a range with no primes has no streaks" {
  expect ranking_of(Chart { layout: each(Layout.all), first: 370_262, last: 370_372 }, 3, 5)
    .is_empty()
}

fn richness_by_hand(numbers: [Int]) -> F64 {
  F64(numbers.count(number => by_hand.is_prime(number))) / on_paper.usual_primes(numbers)
}

fn surprise_by_hand(numbers: [Int]) -> F64 {
  (richness_by_hand(numbers) - 1.0) * on_paper.usual_primes(numbers).sqrt()
}

test "the ranking has the most surprising rays, with their true counts of primes" (
  layout: Layout,
  first: u16,
  more: u8,
  top: u8,
) {
  chart = Chart { layout, first, last: Int(first) + more }
  scores = rays.find(chart, 4).map(ray => surprise_by_hand(ray.numbers(chart)))
  best = scores.filter(score => score > 0.0).sorted_by(score => -score)
  ranked = ranking_of(chart, 4, top)
  expect ranked.size == min(best.size, Int(top))
  for place, streak in ranked {
    numbers = streak.ray.numbers(chart)
    expect (F64(streak.surprise) / 1e6 - best[place]).abs() < 0.000001
    expect (F64(streak.richness) / 1e6 - richness_by_hand(numbers)).abs() < 0.000001
    expect streak.primes == numbers.count(number => by_hand.is_prime(number))
  }
}

fn lines_of(chart: Chart, min_length: Int, top: Size) -> List<Line> {
  ranking_of(chart, min_length, top).map(streak => Line {
    direction: streak.ray.direction.name,
    numbers: streak.ray.numbers(chart),
    primes: streak.primes,
    richness: streak.richness,
    surprise: streak.surprise,
  })
}

// More places than any of these charts has rays.
const every_place = 1_000_000

test "no ray beats one that is richer and has more primes" (layout: Layout, first: u32, more: u16) {
  ranked = ranking_of(Chart { layout, first, last: Int(first) + more / 8 }, 3, every_place)
  for place, streak in ranked {
    expect not ranked[place..].any(later => {
      later.primes > streak.primes and later.richness > streak.richness
    })
  }
}

test "the ranking is the one on paper, wherever the last ring stops" {
  layout = each(Layout.all)
  first = each(0, 1, 41)
  for last in first..first + 300 {
    chart = Chart { layout, first, last }
    expect lines_of(chart, 3, every_place) == on_paper.ranking(chart, 3)
  }
}

test "the ranking is the one on paper, for any range and options" (
  layout: Layout,
  first: u16,
  more: u16,
  longer: u8,
  top: u8,
) {
  chart = Chart { layout, first, last: Int(first) + more / 8 }
  min_length = 3 + longer / 8
  expect lines_of(chart, min_length, top) == on_paper.ranking(chart, min_length).first_items(top)
}

test "the ranking of a million numbers is the one on paper" {
  set_time_limit(120s)
  chart = Chart { layout: each(Layout.all), first: 1, last: 1_000_000 }
  expected = on_paper.ranking(chart, 3)
  expect expected.size > 1000 and lines_of(chart, 3, every_place) == expected
}

// Numbers this large have almost the same logarithm, so rays of one length tie if their counts of
// primes do.
test "in a tie, the ray that starts at the smaller number wins, and then the one that ends at it" {
  chart = Chart { layout: each(Layout.all), first: 10_000_000_000, last: 10_000_000_900 }
  lines = lines_of(chart, 3, every_place)
  var ties = 0, same_starts = 0
  for place in 1..lines.size {
    (winner, loser) = (lines[place - 1].numbers, lines[place].numbers)
    if lines[place - 1].surprise != lines[place].surprise { continue }

    ties += 1
    if winner[0] == loser[0] { same_starts += 1 }
    expect (winner[0], winner[winner.size - 1]) < (loser[0], loser[loser.size - 1])
    expect lines_of(chart, 3, place) == lines[..place]
  }

  expect ties > same_starts > 0
  expect lines == on_paper.ranking(chart, 3)
}
