// Writes a picture as an SVG file, a piece at a time.
import markup
import vectors { vec2 }
import ./font
import ./geometry { Point, Rect }
import ./grids { Grid }
import ./inks { Color, Ink }
import ./pictures { Label, Outline, Picture }

// Viewers slow down or give up on a path that's megabytes long.
const shapes_per_path = 1000

pub fn write<E>(picture: Picture, add: fn([u8]) fails E) {
  Rect { left, top, width, height } = picture.frame
  add("<svg xmlns='http://www.w3.org/2000/svg' width='{width}' height='{height}'")
  add(" viewBox='{left} {top} {width} {height}' font-family='monospace'>\n")
  add(rect_element(picture.frame, picture.theme.background))
  (below, above) = pictures.ink_layers()
  for ink in below { write_cells(picture, ink, add) }
  for outline in picture.outlines { add(outline_element(outline)) }
  for ink in above { write_cells(picture, ink, add) }
  for patch in picture.patches { add(rect_element(patch.rect, patch.color)) }
  for label in picture.labels { add(text_element(label)) }
  add("</svg>\n")
}

fn write_cells<E>(picture: Picture, ink: Ink, add: fn([u8]) fails E) {
  fill = hex(picture.theme.ink_color(ink))
  var written = 0
  each_shape(picture, ink, shape => {
    if written % shapes_per_path == 0 { add("<path fill='{fill}' d='") }
    add(shape)
    written += 1
    if written % shapes_per_path == 0 { add("'/>\n") }
  })

  if written % shapes_per_path != 0 { add("'/>\n") }
}

// Rectangular cells that follow each other in a line make one shape, for a much smaller file.
fn each_shape<E>(picture: Picture, ink: Ink, visit: fn(Str) fails E) {
  if picture.grid.tip > 0 {
    return picture.each_cell(ink, cell => visit(hexagon(cell, picture.grid)))
  }

  var pending: Rect? = none
  picture.each_cell(ink, cell => {
    joined = pending?.joined_with(cell)
    if joined is none and pending is some(run) { visit(rectangle(run)) }
    pending = joined else cell
  })

  if pending is some(run) { visit(rectangle(run)) }
}

fn rectangle(rect: Rect) -> Text {
  "M{rect.left} {rect.top}h{rect.width}v{rect.height}h-{rect.width}z"
}

fn hexagon(rect: Rect, grid: Grid) -> Text {
  tip = grid.tip
  left = grid.apex(rect)
  right = rect.width - left
  upper = "M{rect.left} {rect.top + tip}l{left} -{tip} {right} {tip}"
  "{upper}v{rect.height - 2 * tip}l-{right} {tip} -{left} -{tip}z"
}

// The stroke goes along one side, around the far end, and back.
fn outline_element(outline: Outline) -> Text {
  Outline { from, to, thickness, color, .. } = outline
  radius = outline.radius + thickness / 2.0
  heading = (to - from).normalize_or_zero()
  side = vec2(heading.y, -heading.x).scale(radius)
  turn = "A{radius} {radius} 0 0 1"
  out = "M{pair(from + side)}L{pair(to + side)}{turn} {pair(to - side)}"
  back = "L{pair(from - side)}{turn} {pair(from + side)}z"
  "<path fill='none' stroke='{hex(color)}' stroke-width='{thickness}' d='{out}{back}'/>\n"
}

fn pair(point: Point) -> Text { "{point.x.to_fixed(2)} {point.y.to_fixed(2)}" }

fn rect_element(rect: Rect, color: Color) -> Text {
  Rect { left, top, width, height } = rect
  "<rect x='{left}' y='{top}' width='{width}' height='{height}' fill='{hex(color)}'/>\n"
}

// `textLength` makes the viewer's font take the same room as our own.
fn text_element(label: Label) -> Text {
  escaped: Html = "{label.text}"
  baseline = label.top + font.digit_height * label.scale
  place = "x='{label.left}' y='{baseline}' textLength='{label.bounds().width}'"
  "<text {place} font-size='{9 * label.scale}' fill='{hex(label.color)}'>{escaped.xml()}</text>\n"
}

fn hex(color: Color) -> Text { "#{Int(color).hex(6)}" }
