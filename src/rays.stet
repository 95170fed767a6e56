// Finds a chart's straight rays, and the formula of each.
//
// A step outward crosses into the next ring. Rings grow by a fixed amount, so the gap from one
// number to the next grows by that amount too, and that makes the numbers a quadratic.
import ./charts { Chart }
import ./layouts { Cell, Direction }
import ./quadratics { Quadratic }

// It takes three numbers to determine a quadratic.
pub const shortest_ray = 3

pub data Ray { origin: Cell, direction: Direction, length: Int, formula: Quadratic }

// The cell that's `n` steps out from the origin.
pub fn Ray.cell(self, n: Int) -> Cell { @origin.moved(@direction, n) }

// Reads the ray's numbers off the chart, from the origin outward.
pub fn Ray.numbers(self, chart: Chart) -> List<Int> {
  List.filled_by(@length, n => chart.number_at(@cell(n)) else panic("a ray stays on its chart"))
}

// Returns every ray that has at least `min_length` cells.
pub fn find(chart: Chart, min_length: Int) -> List<Ray> {
  require min_length >= shortest_ray
  claim every ray in result { ray.length >= min_length }
  claim every ray in result {
    every n in 0..ray.length { chart.number_at(ray.cell(n)) == ray.formula.at(n) }
  }

  var found = List<Ray>()
  directions = chart.layout.directions()
  for end in chart.rim() {
    for direction in directions {
      if ray_ending_at(chart, end, direction) is some(ray) and ray.length >= min_length {
        found.push(ray)
      }
    }
  }

  found
}

// Returns the longest ray that leaves the chart from `end`, or none if no rising line does.
fn ray_ending_at(chart: Chart, end: Cell, direction: Direction) -> Ray? {
  claim if result is some(ray) {
    every n in 0..ray.length { chart.number_at(ray.cell(n)) == ray.formula.at(n) }
  }

  if chart.number_at(end.moved(direction, 1)) is not none { return none }
  origin = end.moved(direction, -1)
  first = try chart.number_at(origin)
  gap = (try chart.number_at(end)) - first
  if gap <= 0 { return none }

  a = chart.layout.ring_growth / 2
  var ray = Ray { origin, direction, length: 2, formula: Quadratic { a, b: gap - a, c: first } }
  loop {
    invariant every n in 0..ray.length { chart.number_at(ray.cell(n)) == ray.formula.at(n) }

    if not ray.extend_inward(chart) { return ray }
  }
}

// Adds the cell before the origin, if it holds a smaller number that the formula gives for n = -1.
fn Ray.extend_inward(edit self, chart: Chart) -> Bool {
  proved require every n in 0..@length { chart.number_at(@cell(n)) == @formula.at(n) }
  claim every n in 0..@length { chart.number_at(@cell(n)) == @formula.at(n) }

  Quadratic { a, b, c } = @formula
  gap = b - a
  if gap <= 0 or chart.number_at(@cell(-1)) != c - gap { return false }

  @origin = @cell(-1)
  @length += 1
  @formula = Quadratic { a, b: b - 2 * a, c: c - gap }
  prove every n in 0..@length { chart.number_at(@cell(n)) == @formula.at(n) } by {
    prove @formula.at(n) == (old self).formula.at(n - 1)
  }

  true
}
