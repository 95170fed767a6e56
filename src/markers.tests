import ./charts { Chart }
import ./layouts { Layout }
import ./samples { picture_of, streaks_of }

test "an outline surrounds its ray's cells, and no others" (layout: Layout, first: u16, more: u8) {
  chart = Chart { layout, first, last: Int(first) + more }
  picture = picture_of(chart, 9, top: 7)
  for place, streak in streaks_of(chart, 7, 3) {
    outline =
      picture.outlines.first_where(each => each.color == color_of(place)) else panic("no outline")
    on_ray = streak.ray.numbers(chart)
    for number in chart.first..=chart.last {
      center = picture.grid.place(chart.cell_of(number)).center()
      expect (outline.distance_to(center) < outline.radius) == on_ray.has(number)
    }
  }
}

test "badges cover neither the chart nor each other, even when rays are crowded" {
  chart = Chart { layout: each(Layout.all), first: 1, last: 2000 }
  picture = picture_of(chart, 1, top: 40)
  badges = picture.patches.filter(patch => colors.has(patch.color)).map(patch => patch.rect)
  expect badges.size == 40
  for badge in badges {
    expect not badge.overlaps(picture.grid.bounds(chart))
    expect badges.count(other => other.overlaps(badge)) == 1
  }
}
