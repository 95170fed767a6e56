// Why searching inward from the rim finds every ray.
part of rays

spec fn Ray.ends_at(self, end: Cell) -> Bool {
  @origin.x + (@length - 1) * @direction.x == end.x
    and @origin.y + (@length - 1) * @direction.y == end.y
}

spec fn Ray.ends_in(self, cells: [Cell]) -> Bool {
  any end in cells { @ends_at(end) }
}

spec fn Ray.is_longest_to(self, chart: Chart, end: Cell, direction: Direction) -> Bool {
  @runs_out(chart) and not @starts_sooner(chart) and @ends_at(end) and @direction == direction
}

// The cell after a ray's end is off the chart, and at most one ring further out.
proof fn rays_end_on_the_rim(chart: Chart, ray: Ray, rim: [Cell]) {
  require is_ray(chart, ray, shortest_ray), chart.is_rim(rim)
  claim ray.ends_in(rim)

  spec layout = chart.layout
  spec x = ray.origin.x + (ray.length - 1) * ray.direction.x
  spec y = ray.origin.y + (ray.length - 1) * ray.direction.y
  spec (dx, dy) = (ray.direction.x, ray.direction.y)

  if layout == :triangle { triangle_rays_go_down(chart, ray) }
  layouts.index_is_in_its_ring(layout, x, y)
  prove layout.exact_ring(x + dx, y + dy) <= layout.exact_ring(x, y) + 1
  prove chart.is_on_rim(x, y)
}

// So none of them leaves by a sloping side. Along a row, the gaps don't grow.
proof fn triangle_rays_go_down(chart: Chart, ray: Ray) {
  require chart.layout == :triangle, is_ray(chart, ray, shortest_ray)
  claim ray.direction.y == -1
}

proof fn one_ray_per_end(chart: Chart, ray: Ray, end: Cell) {
  require ray.is_longest_to(chart, end, ray.direction)
  claim every other: Ray {
    if other.is_longest_to(chart, end, ray.direction) { other == ray }
  } by {
    if ray.length <= other.length {
      none_is_longer(chart, ray, other, end)
    } else {
      none_is_longer(chart, other, ray, end)
    }
  }
}

// Two shared cells and the n² term settle the formula, so if `other` were longer, `one` could have
// started sooner.
proof fn none_is_longer(chart: Chart, one: Ray, other: Ray, end: Cell) {
  require one.runs_out(chart), other.runs_out(chart), one.direction == other.direction
  require one.ends_at(end), other.ends_at(end)
  require not one.starts_sooner(chart), one.length <= other.length
  claim one == other

  spec extra = other.length - one.length
  prove every n in -1..one.length {
    one.exact_number(chart, n) == other.exact_number(chart, n + extra)
  }

  prove one.formula.at(0) == other.formula.at(extra)
  prove one.formula.at(1) == other.formula.at(extra + 1)
  prove one.formula.at(-1) == other.formula.at(extra - 1)
}

spec fn rises_to_the_edge(chart: Chart, end: Cell, direction: Direction) -> Bool {
  chart.exact_number(end.x - direction.x, end.y - direction.y) is some(before)
    and chart.exact_number(end.x, end.y) is some(last)
    and before < last
    and chart.exact_number(end.x + direction.x, end.y + direction.y) is none
}

proof fn every_ray_rises_to_the_edge(chart: Chart, end: Cell, direction: Direction) {
  claim every ray: Ray {
    if ray.runs_out(chart) and ray.ends_at(end) and ray.direction == direction {
      rises_to_the_edge(chart, end, direction)
    }
  } by {
    prove ray.exact_number(chart, ray.length - 2) == ray.formula.at(ray.length - 2)
    prove ray.exact_number(chart, ray.length - 1) == ray.formula.at(ray.length - 1)
  }
}
