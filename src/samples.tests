import ./charts { Chart }
import ./inks { Coloring }
import ./pictures { Picture }
import ./poster
import ./ranking { Streak }
import ./themes { Theme }

pub fn streaks_of(chart: Chart, top: Size, min_length: Int) -> List<Streak> {
  ranking.rank(chart, inks.primes_around(chart), min_length, top)
}

// The numbers on all the ranked rays.
pub fn ray_numbers(chart: Chart, top: Size, min_length: Int) -> List<Int> {
  streaks_of(chart, top, min_length).flat_map(streak => streak.ray.numbers(chart))
}

pub fn picture_of(
  chart: Chart,
  cell_size: Int,
  top: Size = 0,
  colorings: [Coloring] = [:primes],
  min_length: Int = 3,
  theme: Theme = :dark,
) -> Picture {
  chosen = inks.choose(chart, inks.primes_around(chart), colorings)
  poster.compose(chart, chosen, streaks_of(chart, top, min_length), cell_size, theme)
}

// Gathers all that a writer adds.
pub fn bytes_of(write: fn(fn([u8]))) -> List<u8> {
  var bytes = List<u8>()
  write(piece => bytes.extend(piece))
  bytes
}
