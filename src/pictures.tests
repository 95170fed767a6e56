import vectors { vec2 }
import ./layouts { Layout }
import ./samples { picture_of }

type SmallCell = Int where 1 <= it <= 15
type Side = Int where 1 <= it <= 120

test "a window has just the cells that overlap it, each once" (
  layout: Layout,
  more: u8,
  size: SmallCell,
  left: i8,
  top: i8,
  width: Side,
  height: Side,
) {
  picture = picture_of(Chart { layout, first: 5, last: 5 + Int(more) }, size)
  window = Rect { left, top, width, height }
  for ink in [Ink.prime, Ink.not_prime] {
    var found = List<Rect>(), all = List<Rect>()
    picture.each_cell_in(window, :all, ink, cell => found.push(cell))
    picture.each_cell_by_number(ink, cell => all.push(cell))
    expect found.sorted_by(cell => (cell.top, cell.left))
      == all.filter(cell => cell.overlaps(window)).sorted_by(cell => (cell.top, cell.left))
  }
}

test "an outline may show in every window that it touches, but not in one that's far from it" {
  outline = Outline {
    from: vec2(0.5, 0.5),
    to: vec2(90.5, 60.5),
    radius: 2.5,
    thickness: 1.5,
    color: 0,
  }

  (width, height) = each((1, 1), (7, 10))
  for y in -10..70 {
    for x in -10..100 {
      window = Rect {
        left: x.floor_div(width) * width,
        top: y.floor_div(height) * height,
        width,
        height,
      }

      distance = outline.distance_to(vec2(F64(x) + 0.5, F64(y) + 0.5))
      if distance <= outline.outer_radius() { expect outline.may_show_in(window) }
      if distance > 17.0 { expect not outline.may_show_in(window) }
    }
  }
}
