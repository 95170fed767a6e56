// The command line. Only this module reads arguments or writes anything.
import cli
import io
import ./charts { Chart }
import ./layouts { Layout }
import ./ranking
import ./rays
import ./report
import ./sieve { Primes }

// The most items that a list can hold. Memory runs out long before that.
const longest_list = 1 << 48

type Start = Int where it >= 0
type Count = Int where 1 <= it <= longest_list - 2
type MinLength = Int where it >= rays.shortest_ray

// Winds whole numbers into a spiral or a triangle, and prints the formulas of the straight rays
// that are richest in primes.
data Options {
  start: Start = 1,          // the first number
  count: Count = 1_000_000,  // how many numbers
  layout: Layout = :square,  // how they're wound
  min_length: MinLength?,    // the shortest ray to rank, or else half the rings or rows
  top: Size = 5,             // how many rays to rank
} where count - 1 <= charts.largest_number - start, "the range goes past 9,223,372,036,854,775,804"

Options is cli.Cli {
  start as "-s --start N",
  count as "-n --count N",
  layout as "-l --layout",
  min_length as "-m --min-length N",
  top as "-t --top N"
}

fn run(options: Options) {
  chart = Chart {
    layout: options.layout,
    first: options.start,
    last: options.start + (options.count - 1),
  }

  primes = Primes(chart.first, chart.last + 1)
  min_length = options.min_length else max(chart.outer_ring().ceil_div(2), rays.shortest_ray)
  streaks = ranking.rank(chart, primes, min_length, options.top)
  io.with_stdout(add => add(report.text(chart, primes, min_length, streaks)))
}

fn main() -> u8 {
  options = cli.read<Options>("primewall") catch e { return cli.report(e) }
  run(options) catch e { return io.report(1, "primewall: {e}") }
  0
}
