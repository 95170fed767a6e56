// Reads shapes, text and strokes back from an SVG file, with none of the writer's code.
import vectors { vec2 }
import ./geometry { Point, Rect, pixel_of }
import ./inks { Color }

pub fn attribute(element: Str, name: Str) -> Str {
  (_, some(rest)) = element.cut_text(" {name}='") else panic("no such attribute")
  rest.cut('\'').0
}

pub fn number_in(word: Str) -> F64 { word.to_float() else panic("not a number") }

// A filled shape, with its corners in clockwise order.
pub data Shape { corners: List<Point>, color: Color }

// Follows one closed part of a path, from just after its M.
fn corners_of(path: Str) -> List<Point> {
  var corners = List<Point>(), at = vec2(0.0, 0.0)
  for step in "l{path}".replace("h", ";h").replace("v", ";v").replace("l", ";l")[1..].split(';') {
    numbers = step[1..].trim_suffix("z").words().map(word => number_in(word))
    for move in numbers.chunks(if step[0] == 'l' { 2 } else { 1 }) {
      at = at + match step[0] {
        'h' => vec2(move[0], 0.0)
        'v' => vec2(0.0, move[0])
        else => vec2(move[0], move[1])
      }

      corners.push(at)
    }
  }

  corners
}

// Returns the shapes of the cells, and the plain rectangles, each in the order that they're drawn.
pub fn shapes_in(source: Str) -> (List<Shape>, List<Shape>) {
  var cells = List<Shape>(), rects = List<Shape>()
  for line in source.lines() {
    if not line.starts_with("<rect") and not line.starts_with("<path fill='#") { continue }

    color = u32(attribute(line, "fill")[1..].parse_digits(16) else panic("not a color"))
    if line.starts_with("<rect") {
      [x, y, width, height] = ["x", "y", "width", "height"].map(name => copy attribute(line, name))
        else panic("there are four")
      rects.push(Shape { corners: corners_of("{x} {y}h{width}v{height}h-{width}z"), color })
    } else {
      expect attribute(line, "d").starts_with("M") and line.ends_with("z'/>")
      for path in attribute(line, "d")[1..].split('M') {
        cells.push(Shape { corners: corners_of(path), color })
      }
    }
  }

  (cells, rects)
}

// The shape must be an upright rectangle, on whole pixels.
pub fn Shape.rect(self) -> Rect {
  (left, top) = (pixel_of(@corners[0].x), pixel_of(@corners[0].y))
  (right, bottom) = (pixel_of(@corners[2].x), pixel_of(@corners[2].y))
  expected = [(left, top), (right, top), (right, bottom), (left, bottom)]
  expect @corners == expected.map(((x, y)) => vec2(F64(x), F64(y)))
  Rect { left, top, width: right - left, height: bottom - top }
}

fn Shape.side(self, at: Int) -> Point { @corners[(at + 1) % @corners.size] - @corners[at] }

fn cross(one: Point, other: Point) -> F64 { one.x * other.y - one.y * other.x }

pub fn Shape.covers(self, point: Point) -> Bool {
  for at, corner in @corners {
    if cross(@side(at), point - corner) <= 0.0 { return false }
  }

  true
}

pub fn Shape.area(self) -> F64 {
  List.filled_by(@corners.size, at => cross(@corners[at], @side(at))).sum() / 2.0
}

pub fn Shape.comes_near(self, window: Rect) -> Bool {
  var bounds = Rect.square_around(@corners[0], 0)
  for corner in @corners { bounds = bounds.union(Rect.square_around(corner, 0)) }
  bounds.overlaps(window)
}

// The color of the last shape over the middle of a pixel, or none if the paper shows.
pub fn top_color(shapes: [Shape], x: Int, y: Int) -> Color? {
  shapes.last_where(shape => shape.covers(vec2(F64(x) + 0.5, F64(y) + 0.5)))?.color
}

// The color of each pixel of a window that a rectangular cell covers after the last outline.
pub fn pixels_over_outlines(source: Str, window: Rect) -> Map<(Int, Int), Color> {
  lines = source.lines()
  last_outline = lines.find_last_where(line => line.contains("stroke=")) else 0
  var pixels = Map<(Int, Int), Color>()
  for shape in shapes_in(lines[last_outline..].join("\n")).0 {
    rect = shape.rect()
    for y in max(rect.top, window.top)..min(rect.bottom(), window.bottom()) {
      for x in max(rect.left, window.left)..min(rect.right(), window.right()) {
        pixels[(x, y)] = shape.color
      }
    }
  }

  pixels
}

pub data Writing { text: Text, center: Point, color: Text }

pub fn writings_in(source: Str) -> List<Writing> {
  source.lines().filter(line => line.starts_with("<text")).map(line => {
    (_, some(text)) = line.trim_suffix("</text>").cut('>') else panic("no text")
    x = number_in(attribute(line, "x")) + number_in(attribute(line, "textLength")) / 2.0
    y = number_in(attribute(line, "y")) - number_in(attribute(line, "font-size")) * 7.0 / 18.0
    Writing { text, center: vec2(x, y), color: attribute(line, "fill") }
  })
}

// The middle of each end of a stroked band.
pub data Stroke { from: Point, to: Point, color: Text }

pub fn strokes_in(source: Str) -> List<Stroke> {
  source.lines().filter(line => line.starts_with("<path fill='none'")).map(line => {
    words = attribute(line, "d").trim_chars(ascii_set("Mz")).split_in(ascii_set("LA ")).list()
    corners = [0, 2, 9, 11].map(at => vec2(number_in(words[at]), number_in(words[at + 1])))
    Stroke {
      from: (corners[0] + corners[3]).scale(0.5),
      to: (corners[1] + corners[2]).scale(0.5),
      color: attribute(line, "stroke"),
    }
  })
}
