// Finds a chart's straight rays, and the formula of each.
//
// A step outward crosses into the next ring. Rings grow by a fixed amount, so the gap from one
// number to the next grows by that amount too, and that makes the numbers a quadratic.
part proofs/rays

import ./charts { Chart }
import ./layouts { Cell, Direction }
import ./quadratics { Quadratic }

// It takes three numbers to determine a quadratic.
pub const shortest_ray = 3

pub data Ray { origin: Cell, direction: Direction, length: Int, formula: Quadratic }

// The cell that's `n` steps out from the origin.
pub fn Ray.cell(self, n: Int) -> Cell { @origin.moved(@direction, n) }

// Reads the ray's numbers off the chart, from the origin outward.
pub fn Ray.numbers(self, chart: Chart) -> List<Int> {
  List.filled_by(@length, n => chart.number_at(@cell(n)) else panic("a ray stays on its chart"))
}

// What NOTES.md calls a ray: a line of touching cells that runs out to the chart's edge, from as
// far in as one rising quadratic with the layout's own n² term holds.
pub spec fn is_ray(chart: Chart, ray: Ray, min_length: Int) -> Bool {
  ray.length >= min_length
    and chart.layout.directions().has(ray.direction)
    and ray.runs_out(chart)
    and not ray.starts_sooner(chart)
}

spec fn Ray.runs_out(self, chart: Chart) -> Bool {
  @length >= 2
    and 2 * @formula.a == chart.layout.ring_growth
    and @formula.at(0) < @formula.at(1)
    and (every n in 0..@length { @exact_number(chart, n) == @formula.at(n) })
    and @exact_number(chart, @length) is none
}

spec fn Ray.starts_sooner(self, chart: Chart) -> Bool {
  @formula.at(-1) < @formula.at(0) and @exact_number(chart, -1) == @formula.at(-1)
}

spec fn Ray.exact_number(self, chart: Chart, n: Int) -> Int? {
  chart.exact_number(@origin.x + n * @direction.x, @origin.y + n * @direction.y)
}

// Returns every ray that has at least `min_length` cells, once each.
pub fn find(chart: Chart, min_length: Int) -> List<Ray> {
  require min_length >= shortest_ray
  claim every ray: Ray { result.has(ray) == is_ray(chart, ray, min_length) }
  claim every at, ray in result { not result[..at].has(ray) }
  claim every ray in result { ray.length >= min_length }
  claim every ray in result {
    every n in 0..ray.length { chart.number_at(ray.cell(n)) == ray.formula.at(n) }
  }

  var found = List<Ray>()
  directions = chart.layout.directions()
  rim = chart.rim()
  for done, end in rim {
    invariant every ray: Ray {
      found.has(ray) == (is_ray(chart, ray, min_length) and ray.ends_in(rim[..done]))
    }

    for tried, direction in directions {
      invariant every ray: Ray {
        found.has(ray)
          == (is_ray(chart, ray, min_length)
            and (ray.ends_in(rim[..done])
              or (ray.ends_at(end) and directions[..tried].has(ray.direction))))
      }

      if ray_ending_at(chart, end, direction) is some(ray) and ray.length >= min_length {
        found.push(ray)
      }
    }
  }

  prove every ray: Ray {
    if is_ray(chart, ray, min_length) { ray.ends_in(rim) }
  } by {
    rays_end_on_the_rim(chart, ray, rim)
  }

  found
}

// Returns the longest ray that leaves the chart from `end`, or none if no rising line does.
fn ray_ending_at(chart: Chart, end: Cell, direction: Direction) -> Ray? {
  claim every ray: Ray { (result == ray) == ray.is_longest_to(chart, end, direction) }
  claim if result is some(ray) {
    every n in 0..ray.length { chart.number_at(ray.cell(n)) == ray.formula.at(n) }
  }

  proof every_ray_rises_to_the_edge(chart, end, direction)
  if chart.number_at(end.moved(direction, 1)) is not none { return none }
  origin = end.moved(direction, -1)
  first = try chart.number_at(origin)
  gap = (try chart.number_at(end)) - first
  if gap <= 0 { return none }

  a = chart.layout.ring_growth / 2
  var ray = Ray { origin, direction, length: 2, formula: Quadratic { a, b: gap - a, c: first } }
  loop {
    invariant ray.runs_out(chart) and ray.ends_at(end) and ray.direction == direction
    invariant every n in 0..ray.length { chart.number_at(ray.cell(n)) == ray.formula.at(n) }

    if not ray.extend_inward(chart) {
      proof one_ray_per_end(chart, ray, end)
      return ray
    }
  }
}

// Adds the cell before the origin, if it holds a smaller number that the formula gives for n = -1.
fn Ray.extend_inward(edit self, chart: Chart) -> Bool {
  proved require every n in 0..@length { chart.number_at(@cell(n)) == @formula.at(n) }
  proved require @runs_out(chart)
  claim every n in 0..@length { chart.number_at(@cell(n)) == @formula.at(n) }
  claim @runs_out(chart) and @direction == old @direction
  claim every end: Cell { @ends_at(end) == (old self).ends_at(end) }
  claim result or not @starts_sooner(chart)

  Quadratic { a, b, c } = @formula
  gap = b - a
  if gap <= 0 or chart.number_at(@cell(-1)) != c - gap { return false }

  @origin = @cell(-1)
  @length += 1
  @formula = Quadratic { a, b: b - 2 * a, c: c - gap }
  prove every n in 0..@length { chart.number_at(@cell(n)) == @formula.at(n) } by {
    prove @formula.at(n) == (old self).formula.at(n - 1)
  }

  true
}
