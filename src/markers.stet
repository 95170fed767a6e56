// Marks the ranked rays on a picture, each with an outline that leads to a numbered badge.
import ./font
import ./geometry { Point, Rect }
import ./pictures { Label, Outline, Patch, Picture }
import ./ranking { Streak }

// An outline is at least this wide inside. This also decides which rays are raised. Around smaller
// cells, an outline runs over their neighbors, which may be on another ray, so every ray is then
// raised above the outlines.
const narrowest_outline = 5

// `cells` is the rectangle around the chart, which badges stay out of.
pub fn add(edit picture: Picture, cells: Rect, streaks: [Streak], scale: Int) {
  grid = picture.grid
  half_cell = 0.5 * F64(grid.cell_width)
  radius = max(half_cell, 0.5 * F64(narrowest_outline))
  thickness = max(0.75 * F64(scale), F64(grid.cell_width) / 16.0)
  badge_size = scale * (max(font.width("{streaks.size}"), font.digit_height) + 6)
  var badges = Badges { size: badge_size, keep_out: cells.grown(4 * scale) }

  for place, streak in streaks {
    ray = streak.ray
    color = picture.theme.marker_color(place)
    first = grid.place(ray.origin).center()
    last = grid.place(ray.cell(ray.length - 1)).center()
    heading = (last - first).normalize() else panic("a ray's ends are different cells")

    // An outline that's wider than a cell slides outward, where the chart has ended, so that its
    // round end holds no cell before n = 0.
    slide = heading.scale(radius - half_cell)
    (from, to) = (first + slide, last + slide)
    picture.add_outline(Outline { from, to, radius, thickness, color })
    if grid.cell_width < narrowest_outline { picture.raised_rays.push(ray) }

    tip = to + heading.scale(radius + thickness)
    center = badges.place(tip, heading)
    badge = Rect.square_around(center, badge_size)
    picture.add_outline(Outline.line(tip, center, thickness, color))
    picture.add_patch(Patch { rect: badge, color })
    picture.add_label(Label.centered("{place + 1}", badge, scale, picture.theme.background))
  }
}

// `taken` has the tiles of the paper that a badge touches. A tile is a quarter of a badge wide.
type Badges { size: Int, keep_out: Rect, taken: Set<(Int, Int)> = Set() }

// Takes the first free place along a heading, and returns its center.
fn Badges.place(edit self, start: Point, heading: Point) -> Point {
  tile_size = @size / 4
  var center = start
  loop {
    badge = Rect.square_around(center, @size)
    tiles = tiles_under(badge, tile_size)
    if not badge.overlaps(@keep_out) and not tiles.any(tile => @taken.has(tile)) {
      @taken.extend(tiles)
      return center
    }

    center = center + heading.scale(F64(tile_size))
  }
}

fn tiles_under(rect: Rect, tile_size: Int) -> List<(Int, Int)> {
  var tiles = List<(Int, Int)>()
  for y in rect.top.floor_div(tile_size)..=rect.bottom().floor_div(tile_size) {
    for x in rect.left.floor_div(tile_size)..=rect.right().floor_div(tile_size) {
      tiles.push((x, y))
    }
  }

  tiles
}
