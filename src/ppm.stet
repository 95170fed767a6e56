// Paints a picture into pixels, and writes them as a binary PPM file.
import ./font
import ./geometry { Rect }
import ./inks { Color, Ink }
import ./pictures { Label, Picture }

pub fn write<E>(picture: Picture, add: fn([u8]) fails E) {
  canvas = paint(picture)
  add("P6\n{picture.frame.width} {picture.frame.height}\n255\n")
  add(canvas.bytes)
}

// Each pixel is three bytes: red, green and blue.
type Canvas { frame: Rect, bytes: List<u8> }

fn paint(picture: Picture) -> Canvas {
  frame = picture.frame
  var canvas = Canvas { frame, bytes: List.filled(3 * frame.width * frame.height, u8(0)) }
  canvas.fill(frame, pictures.background)
  for ink in Ink.all { canvas.paint_cells(picture, ink) }
  for patch in picture.patches { canvas.fill(patch.rect, patch.color) }
  for label in picture.labels { canvas.paint_label(label) }
  canvas
}

fn Canvas.paint_cells(edit self, picture: Picture, ink: Ink) {
  picture.each_cell(ink, cell => {
    for line in 0..cell.height {
      inset = picture.grid.inset(line)
      for x in cell.left + inset..cell.right() - inset { @set(x, cell.top + line, ink.color) }
    }
  })
}

fn Canvas.paint_label(edit self, label: Label) {
  scale = label.scale
  font.each_dot(label.text, (x, y) => {
    dot = Rect {
      left: label.left + x * scale,
      top: label.top + y * scale,
      width: scale,
      height: scale,
    }

    @fill(dot, label.color)
  })
}

fn Canvas.fill(edit self, rect: Rect, color: Color) {
  for y in rect.top..rect.bottom() {
    for x in rect.left..rect.right() { @set(x, y, color) }
  }
}

fn Canvas.set(edit self, x: Int, y: Int, color: Color) {
  require @frame.left <= x < @frame.right(), @frame.top <= y < @frame.bottom()

  at = 3 * ((y - @frame.top) * @frame.width + x - @frame.left)
  @bytes[at..at + 3].copy_from(color.be_bytes()[1..])
}
