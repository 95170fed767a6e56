// Writes a picture, or one sheet of it, as an SVG file, a little at a time.
import markup
import vectors { vec2 }
import ./font
import ./geometry { Point, Rect }
import ./grids { Grid }
import ./inks { Color, Ink }
import ./pictures { Cells, Label, Outline, Picture }
import ./walls { Sheet, Wall }

// Viewers slow down or give up on a path that's megabytes long.
const shapes_per_path = 1000

pub fn write<E>(picture: Picture, add: fn([u8]) fails E) {
  Rect { left, top, width, height } = picture.frame
  add("<svg xmlns='http://www.w3.org/2000/svg' width='{width}' height='{height}'")
  add(" viewBox='{left} {top} {width} {height}' font-family='monospace'>\n")
  write_window(picture, picture.frame, add)
  add("</svg>\n")
}

// A sheet's unit is a millimeter. Its piece is an inner SVG, which cuts off whatever sticks out.
pub fn write_sheet<E>(picture: Picture, wall: Wall, sheet: Sheet, add: fn([u8]) fails E) {
  (width, height) = (in_mm(wall.paper.width), in_mm(wall.paper.height))
  add("<svg xmlns='http://www.w3.org/2000/svg' width='{width}mm' height='{height}mm'")
  add(" viewBox='0 0 {width} {height}' font-family='monospace'>\n")
  add("<style>@page \{ size: {width}mm {height}mm; margin: 0 }</style>\n")
  add("<rect x='0' y='0' width='{width}' height='{height}' fill='#ffffff'/>\n")

  piece = sheet.piece
  margin = in_mm(walls.margin)
  size = vec2(
    in_mm(wall.paper.inner_width()),
    in_mm(wall.paper.inner_width() * piece.height) / F64(piece.width),
  )

  add("<svg x='{margin}' y='{margin}' width='{size.x}' height='{size.y}' overflow='hidden'")
  add(" viewBox='{piece.left} {piece.top} {piece.width} {piece.height}'>\n")
  write_window(picture, piece, add)
  add("</svg>\n")

  add(trim_marks(vec2(margin, margin), size))
  label = "row {sheet.row} of {wall.down()}, column {sheet.column} of {wall.across}"
  add("<text x='{margin + 4.0}' y='{margin - 1.75}' font-size='3' fill='#000000'>{label}</text>\n")
  add("</svg>\n")
}

fn in_mm(length: Int) -> F64 { F64(length) / F64(walls.millimeter) }

// Each edge of a piece goes on past both its corners, from 1 to 4.5 mm out. Printers can't reach
// the last 5 mm of the margin.
fn trim_marks(top_left: Point, size: Point) -> Text {
  var path = ""
  for (x, x_sign) in [(top_left.x, -1.0), (top_left.x + size.x, 1.0)] {
    for (y, y_sign) in [(top_left.y, -1.0), (top_left.y + size.y, 1.0)] {
      corner = vec2(x, y)
      for outward in [vec2(x_sign, 0.0), vec2(0.0, y_sign)] {
        path.add("M{pair(corner + outward)}L{pair(corner + outward.scale(4.5))}")
      }
    }
  }

  "<path fill='none' stroke='#000000' stroke-width='0.15' d='{path}'/>\n"
}

// Leaves out the parts of the picture that can't show in the window.
fn write_window<E>(picture: Picture, window: Rect, add: fn([u8]) fails E) {
  for layer in pictures.layers() {
    match layer {
      :paper => add(rect_element(picture.frame, picture.theme.background))
      :cells(cells, ink) => write_cells(picture, window, cells, ink, add)
      :outlines => for outline in picture.outlines {
        if outline.may_show_in(window) { add(outline_element(outline)) }
      }
      :patches => for patch in picture.patches {
        if patch.rect.overlaps(window) { add(rect_element(patch.rect, patch.color)) }
      }
      :labels => for label in picture.labels {
        if label.may_show_in(window) { add(text_element(label)) }
      }
    }
  }
}

fn write_cells<E>(picture: Picture, window: Rect, cells: Cells, ink: Ink, add: fn([u8]) fails E) {
  fill = hex(picture.theme.ink_color(ink))
  var written = 0
  each_shape(
    picture.grid,
    visit => picture.each_cell_in(window, cells, ink, visit),
    shape => {
      if written % shapes_per_path == 0 { add("<path fill='{fill}' d='") }
      add(shape)
      written += 1
      if written % shapes_per_path == 0 { add("'/>\n") }
    },
  )

  if written % shapes_per_path != 0 { add("'/>\n") }
}

// Rectangular cells that follow each other in a line make one shape, for a much smaller file.
fn each_shape<E>(grid: Grid, each_cell: fn(fn(Rect) fails E) fails E, visit: fn(Str) fails E) {
  if grid.tip > 0 { return each_cell(cell => visit(hexagon(cell, grid))) }

  var pending: Rect? = none
  each_cell(cell => {
    joined = pending?.joined_with(cell)
    if joined is none and pending is some(run) { visit(rectangle(run)) }
    pending = joined else cell
  })

  if pending is some(run) { visit(rectangle(run)) }
}

fn rectangle(rect: Rect) -> Text {
  "M{rect.left} {rect.top}h{rect.width}v{rect.height}h-{rect.width}z"
}

fn hexagon(rect: Rect, grid: Grid) -> Text {
  tip = grid.tip
  left = grid.apex(rect)
  right = rect.width - left
  upper = "M{rect.left} {rect.top + tip}l{left} -{tip} {right} {tip}"
  "{upper}v{rect.height - 2 * tip}l-{right} {tip} -{left} -{tip}z"
}

// The stroke goes along one side, around the far end, and back.
fn outline_element(outline: Outline) -> Text {
  Outline { from, to, thickness, color, .. } = outline
  radius = outline.radius + thickness / 2.0
  heading = (to - from).normalize_or_zero()
  side = vec2(heading.y, -heading.x).scale(radius)
  turn = "A{radius} {radius} 0 0 1"
  out = "M{pair(from + side)}L{pair(to + side)}{turn} {pair(to - side)}"
  back = "L{pair(from - side)}{turn} {pair(from + side)}z"
  "<path fill='none' stroke='{hex(color)}' stroke-width='{thickness}' d='{out}{back}'/>\n"
}

fn pair(point: Point) -> Text { "{point.x.to_fixed(2)} {point.y.to_fixed(2)}" }

fn rect_element(rect: Rect, color: Color) -> Text {
  Rect { left, top, width, height } = rect
  "<rect x='{left}' y='{top}' width='{width}' height='{height}' fill='{hex(color)}'/>\n"
}

// `textLength` makes the viewer's font take the same room as our own.
fn text_element(label: Label) -> Text {
  escaped: Html = "{label.text}"
  baseline = label.top + font.digit_height * label.scale
  place = "x='{label.left}' y='{baseline}' textLength='{label.bounds().width}'"
  "<text {place} font-size='{9 * label.scale}' fill='{hex(label.color)}'>{escaped.xml()}</text>\n"
}

fn hex(color: Color) -> Text { "#{Int(color).hex(6)}" }
