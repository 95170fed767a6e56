// Paints a picture into pixels, and writes them as a binary PPM file.
import vectors { vec2 }
import ./font
import ./geometry { Rect, pixel_of }
import ./grids { Grid }
import ./inks { Color, Ink }
import ./pictures { Cells, Label, Outline, Picture }

// Each pixel is three bytes: red, green and blue.
pub type Canvas { frame: Rect, bytes: List<u8> }

pub fn Canvas.write<E>(self, add: fn([u8]) fails E) { @write_piece(@frame, add) }

// Whatever lies past the right or the bottom of the canvas is white. It writes a row at a time, so
// that a long save can be stopped.
pub fn Canvas.write_piece<E>(self, piece: Rect, add: fn([u8]) fails E) {
  require piece.left >= @frame.left, piece.top >= @frame.top

  add("P6\n{piece.width} {piece.height}\n255\n")
  white = List.filled(3 * piece.width, u8(255))
  painted = min(piece.right(), @frame.right()) - piece.left
  for y in piece.top..piece.bottom() {
    if y < @frame.bottom() and painted > 0 {
      at = @offset_of(piece.left, y)
      add(@bytes[at..at + 3 * painted])
      add(white[3 * painted..])
    } else {
      add(white)
    }
  }
}

pub fn paint(picture: Picture) -> Canvas {
  frame = picture.frame
  var canvas = Canvas { frame, bytes: List.filled(3 * frame.width * frame.height, u8(0)) }
  for layer in pictures.layers() {
    match layer {
      :paper => canvas.fill(frame, picture.theme.background)
      :cells(cells, ink) => canvas.paint_cells(picture, cells, ink)
      :outlines => for outline in picture.outlines { canvas.paint_outline(outline) }
      :patches => for patch in picture.patches { canvas.fill(patch.rect, patch.color) }
      :labels => for label in picture.labels { canvas.paint_label(label) }
    }
  }

  canvas
}

fn Canvas.paint_cells(edit self, picture: Picture, cells: Cells, ink: Ink) {
  color = picture.theme.ink_color(ink)
  picture.each_cell_in(picture.frame, cells, ink, cell => @paint_cell(picture.grid, cell, color))
}

fn Canvas.paint_cell(edit self, grid: Grid, cell: Rect, color: Color) {
  for line in 0..cell.height {
    (left, right) = grid.span(cell, line)
    for x in left..right { @set(x, cell.top + line, color) }
  }
}

// Edges aren't blended, so a pixel is either a number's color or an outline's.
fn Canvas.paint_outline(edit self, outline: Outline) {
  bounds = outline.bounds()
  for y in bounds.top..bounds.bottom() {
    (left, right) = columns_near(outline, y)
    for x in left..right {
      distance = outline.distance_to(vec2(F64(x) + 0.5, F64(y) + 0.5))
      if outline.radius <= distance <= outline.outer_radius() { @set(x, y, outline.color) }
    }
  }
}

// The part of a row that an outline may touch, which for a long diagonal is very little of it.
fn columns_near(outline: Outline, y: Int) -> (Int, Int) {
  bounds = outline.bounds()
  line = outline.to - outline.from
  if line.y.abs() < 1.0 { return (bounds.left, bounds.right()) }

  crossing = outline.from.x + (F64(y) + 0.5 - outline.from.y) * line.x / line.y
  reach = outline.outer_radius() * line.length() / line.y.abs()
  (
    max(pixel_of(crossing - reach), bounds.left),
    min(pixel_of(crossing + reach) + 1, bounds.right()),
  )
}

fn Canvas.paint_label(edit self, label: Label) {
  scale = label.scale
  font.each_dot(label.text, (x, y) => {
    dot = Rect {
      left: label.left + x * scale,
      top: label.top + y * scale,
      width: scale,
      height: scale,
    }

    @fill(dot, label.color)
  })
}

fn Canvas.fill(edit self, rect: Rect, color: Color) {
  for y in rect.top..rect.bottom() {
    for x in rect.left..rect.right() { @set(x, y, color) }
  }
}

fn Canvas.set(edit self, x: Int, y: Int, color: Color) {
  require @frame.left <= x < @frame.right(), @frame.top <= y < @frame.bottom()

  at = @offset_of(x, y)
  @bytes[at..at + 3].copy_from(color.be_bytes()[1..])
}

fn Canvas.offset_of(self, x: Int, y: Int) -> Int {
  3 * ((y - @frame.top) * @frame.width + x - @frame.left)
}
