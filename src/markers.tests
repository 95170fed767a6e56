import ./charts { Chart }
import ./layouts { Cell, Layout }
import ./samples { picture_of, streaks_of }

// Whether a cell's center is inside the outline for this place in the ranking.
fn is_outlined(picture: Picture, place: Size, cell: Cell) -> Bool {
  color = picture.theme.marker_color(place)
  outline = picture.outlines.first_where(each => each.color == color) else panic("no outline")
  outline.distance_to(picture.grid.place(cell).center()) < outline.radius
}

test "of the cells in line with a ray, its outline holds just those that the formula is for" (
  layout: Layout,
  first: u16,
  more: u8,
) {
  chart = Chart { layout, first, last: Int(first) + more }
  for size in 1..=8 {
    picture = picture_of(chart, size, top: 7)
    for place, streak in streaks_of(chart, 7, 3) {
      ray = streak.ray
      for n in -chart.cells_across()..chart.cells_across() {
        if chart.number_at(ray.cell(n)) is none { continue }
        expect is_outlined(picture, place, ray.cell(n)) == (0 <= n < ray.length)
      }
    }
  }
}

type LargeCell = Int where 4 <= it <= 30

test "from four pixels a cell, an outline surrounds its ray's cells, and no others" (
  layout: Layout,
  first: u16,
  more: u8,
  size: LargeCell,
) {
  chart = Chart { layout, first, last: Int(first) + more }
  picture = picture_of(chart, size, top: 7)
  for place, streak in streaks_of(chart, 7, 3) {
    on_ray = streak.ray.numbers(chart)
    for number in chart.first..=chart.last {
      expect is_outlined(picture, place, chart.cell_of(number)) == on_ray.has(number)
    }
  }
}

// 4n² + 68n + 347 runs down-right from 347. The cell before that has 423, and the formula
// gives 283.
test "at a pixel a cell, an outline doesn't reach back to a number that its formula doesn't give" {
  chart = Chart { layout: :square, first: 41, last: 1640 }
  ray = streaks_of(chart, 4, 10)[3].ray
  expect ray.formula.text() == "4n² + 68n + 347" and chart.number_at(ray.cell(-1)) == 423

  picture = picture_of(chart, 1, top: 4, min_length: 10)
  expect not is_outlined(picture, 3, chart.cell_of(423))
}

test "badges cover neither the chart nor each other, even when rays are crowded" {
  chart = Chart { layout: each(Layout.all), first: 1, last: 2000 }
  picture = picture_of(chart, 1, top: 40)
  colors = List.filled_by(40, place => picture.theme.marker_color(place))
  badges = picture.patches.filter(patch => colors.has(patch.color)).map(patch => patch.rect)
  expect badges.size == 40
  for badge in badges {
    expect not badge.overlaps(picture.grid.bounds(chart))
    expect badges.count(other => other.overlaps(badge)) == 1
  }
}
