import ./charts { Chart }
import ./inks
import ./pictures { Picture }
import ./poster

pub fn picture_of(chart: Chart, cell_size: Int) -> Picture {
  poster.compose(chart, inks.choose(chart, inks.primes_around(chart), [:primes]), cell_size)
}
