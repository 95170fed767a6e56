// Winds a chart and ranks its rays from the words of NOTES.md and README.md, with none of the
// program's code.
import ./by_hand
import ./charts { Chart }
import ./layouts { Layout }

// A place on the paper, with y running up. A hexagon is two units wide.
pub type Spot = (Int, Int)

pub data Line { direction: Text, numbers: List<Int>, primes: Int, richness: Int, surprise: Int }

// The steps to the cells that touch one, counterclockwise.
fn steps_of(layout: Layout) -> List<Spot> {
  if layout == :hex { return [(1, -1), (2, 0), (1, 1), (-1, 1), (-2, 0), (-1, -1)] }
  [(0, -1), (1, -1), (1, 0), (1, 1), (0, 1), (-1, 1), (-1, 0), (-1, -1)]
}

pub fn direction_name(right: Int, up: Int) -> Text {
  vertical = if up > 0 { "up" } else { "down" }
  horizontal = if right > 0 { "right" } else { "left" }
  if up == 0 { horizontal } else if right == 0 { vertical } else { "{vertical}-{horizontal}" }
}

fn moved(spot: Spot, step: Spot, times: Int) -> Spot {
  (spot.0 + times * step.0, spot.1 + times * step.1)
}

// Returns the number at each spot, in order. A spiral turns left as sharply as there's room to.
pub fn wind(chart: Chart) -> Map<Spot, Int> {
  steps = steps_of(chart.layout)
  turns: [Int] = if chart.layout == :hex { [2, 1, 0] } else { [2, 0] }
  var paper = Map<Spot, Int>(), spot: Spot = (0, 0), heading = 0
  for number in chart.first..=chart.last {
    paper[spot] = number
    if chart.layout == :triangle {
      (x, y) = spot
      spot = if x == -y { (y - 1, y - 1) } else { (x + 1, y) }
    } else {
      heading += turns.first_where(turn => {
        not paper.has(moved(spot, steps[(heading + turn) % steps.size], 1))
      }) else panic("a spiral is never boxed in")

      spot = moved(spot, steps[heading % steps.size], 1)
    }
  }

  paper
}

pub table n_squared_term(layout: Layout) -> Int {
  :square   => 4
  :hex      => 3
  :triangle => 1
}

// Whether the three numbers from this spot on rise as a quadratic with this n² term does.
fn fits(paper: Map<Spot, Int>, spot: Spot, step: Spot, term: Int) -> Bool {
  first = paper.get(spot) else return false
  second = paper.get(moved(spot, step, 1)) else return false
  if second <= first { return false }
  paper.get(moved(spot, step, 2)) is some(third) and (third - second) - (second - first) == 2 * term
}

// Tries every direction from every cell, and returns all the rays that are richer than usual.
pub fn ranking(chart: Chart, min_length: Int) -> List<Line> {
  paper = wind(chart)
  term = n_squared_term(chart.layout)
  is_prime = List.filled_by(paper.size, at => by_hand.is_prime(chart.first + at))
  var lines = List<Line>()
  for step in steps_of(chart.layout) {
    for start, _ in paper {
      if not fits(paper, start, step, term) or fits(paper, moved(start, step, -1), step, term) {
        continue
      }

      var length = 3
      while fits(paper, moved(start, step, length - 2), step, term) { length += 1 }
      if length < min_length or paper.has(moved(start, step, length)) { continue }

      numbers = List.filled_by(length, n => paper.get(moved(start, step, n)) else panic("it fit"))
      primes = numbers.count(number => is_prime[number - chart.first])
      usual = usual_primes(numbers)
      lines.push(Line {
        direction: direction_name(step.0, step.1),
        numbers,
        primes,
        richness: millionths(F64(primes) / usual),
        surprise: millionths((F64(primes) - usual) / usual.sqrt()),
      })
    }
  }

  lines.retain(line => line.richness > 1_000_000)
  lines.sorted_by(line => (-line.surprise, line.numbers[0], line.numbers[line.numbers.size - 1]))
}

pub fn usual_primes(numbers: [Int]) -> F64 {
  numbers.filter(number => number >= 2).sum(number => min(1.0, 1.0 / F64(number).ln()))
}

fn millionths(ratio: F64) -> Int { (ratio * 1e6).round().to_int() else panic("not a number") }
