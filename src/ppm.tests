import ./by_hand
import ./charts { Chart }
import ./color_check { MarkedChart, each_sample, expect_true_colors }
import ./inks { Coloring }
import ./layouts { Layout }
import ./samples { bytes_of, picture_of }
import ./themes { Theme }
import ./walls { Paper, Wall }

fn Canvas.color_at(self, x: Int, y: Int) -> Color {
  at = 3 * ((y - @frame.top) * @frame.width + x - @frame.left)
  u32(@bytes[at]) * 65536 + u32(@bytes[at + 1]) * 256 + @bytes[at + 2]
}

fn Canvas.count(self, rect: Rect, color: Color) -> Int {
  var count = 0
  for y in rect.top..rect.bottom() {
    for x in rect.left..rect.right() {
      if @color_at(x, y) == color { count += 1 }
    }
  }

  count
}

fn canvas_in(file: [u8], frame: Rect) -> Canvas {
  header = "P6\n{frame.width} {frame.height}\n255\n"
  pixels = file.strip_prefix(header) else panic("the header is wrong")
  expect pixels.size == 3 * frame.width * frame.height
  Canvas { frame, bytes: pixels }
}

// Writes the file, and reads its pixels back.
fn read_back(picture: Picture) -> Canvas {
  canvas_in(bytes_of(add => paint(picture).write(add)), picture.frame)
}

fn Canvas.read_piece(self, piece: Rect) -> Canvas {
  canvas_in(bytes_of(add => @write_piece(piece, add)), piece)
}

test "at the smallest size, each number is exactly one pixel of the right color" {
  chart = Chart { layout: each(Layout.all), first: 1, last: 1000 }
  picture = picture_of(chart, 1)
  canvas = paint(picture)
  bounds = picture.grid.bounds(chart)
  expect canvas.count(bounds, Ink.prime.on_dark) == 168
  expect canvas.count(bounds, Ink.not_prime.on_dark) == 832
  for number in 1..=1000 {
    pixel = picture.grid.place(chart.cell_of(number))
    expect (canvas.color_at(pixel.left, pixel.top) == Ink.prime.on_dark) == by_hand.is_prime(number)
  }
}

test "hexagons of any size meet with no gaps" {
  size = each(1..24)
  chart = Chart { layout: :hex, first: 1, last: 91 }
  picture = Picture { ..picture_of(chart, size), labels: [] }
  middle = picture.grid.place(chart.cell_of(1)).grown(2 * size)
  expect paint(picture).count(middle, picture.theme.background) == 0
}

test "a hexagon keeps all its pixels, whether it's painted before or after its neighbors" {
  size = each(1..24)
  picture = Picture { ..picture_of(Chart { layout: :hex, first: 1, last: 19 }, size), labels: [] }
  (ink, others) = each((Ink.prime, Ink.not_prime), (Ink.not_prime, Ink.prime))
  for index in 0..7 {
    inks = List.filled_by(19, at => if at == index { ink } else { others })
    painted = paint(Picture { ..picture, inks })
    expect painted.count(picture.grid.bounds(picture.chart), ink.on_dark)
      == size * picture.grid.row_height
  }
}

test "the font can write every name that may be on a chart" {
  var names = Ink.all.map(ink => copy ink.meaning)
  for layout in Layout.all {
    names.push(layout.title)
    for direction in layout.directions() { names.push(direction.name) }
  }

  for name in names {
    font.each_dot(name, (x, _) => { expect x < font.width(name) })
  }
}

type SmallCell = Int where 1 <= it <= 30

test "nothing is painted off the paper" (
  layout: Layout,
  first: u32,
  more: u8,
  size: SmallCell,
  top: u8,
  coloring: Coloring,
) {
  picture = picture_of(Chart { layout, first, last: Int(first) + more }, size, top, [coloring])
  expect paint(picture).bytes.size == 3 * picture.frame.width * picture.frame.height
}

test "each cell has the color that the key gives for its number" {
  sample = each_sample()
  canvas = read_back(sample.picture)
  expect_true_colors(sample, (x, y) => canvas.color_at(x, y))
}

test "every formula, number and word can be read from the pixels, dot for dot" {
  chart = Chart { layout: each(Layout.all), first: 0, last: 99 }
  picture = picture_of(chart, each(1, 45), top: 3, colorings: [each(Coloring.all)])
  expect picture.labels.count(label => label.text.contains("n²")) == 3

  canvas = read_back(picture)
  for label in picture.labels {
    var dots = Set<(Int, Int)>()
    font.each_dot(label.text, (x, y) => dots.add((x, y)))
    for y in 0..label.bounds().height {
      for x in 0..label.bounds().width {
        is_inked = canvas.color_at(label.left + x, label.top + y) == label.color
        expect is_inked == dots.has((x / label.scale, y / label.scale))
      }
    }
  }
}

test "put together, the sheets are the poster, and white past its edge" {
  poster = paint(picture_of(Chart { layout: :hex, first: 1, last: 200 }, 7, top: 2))
  frame = poster.frame
  wall = Wall { paper: each(Paper.all), across: each(1, 2, 3, 7, 20), poster: frame }
  pieces = wall.sheets().map(sheet => poster.read_piece(sheet.piece))
  (width, height) = (pieces[0].frame.width, pieces[0].frame.height)
  rows = pieces.size / wall.across
  expect wall.across * width >= frame.width and rows * height >= frame.height

  for y in 0..rows * height {
    for x in 0..wall.across * width {
      sheet = pieces[y / height * wall.across + x / width]
      is_on_poster = x < frame.width and y < frame.height
      expect sheet.color_at(sheet.frame.left + x % width, sheet.frame.top + y % height)
        == if is_on_poster { poster.color_at(frame.left + x, frame.top + y) } else { 0xffffff }
    }
  }
}

test "a piece that's wholly past the poster's edge is white" {
  poster = paint(picture_of(Chart { layout: :square, first: 1, last: 9 }, 1))
  piece = Rect { ..poster.frame, left: poster.frame.right() + each(0, 1), width: 4 }
  expect poster.read_piece(piece).bytes.all(byte => byte == 255)
}

// The rest are about what outlines may hide.

test "outlines are painted, and hide no prime" {
  chart = Chart { layout: each(Layout.all), first: 1, last: 10_000 }
  picture = picture_of(chart, 1, top: 5, min_length: 20)
  canvas = paint(picture)
  cells = picture.grid.bounds(chart)
  expect canvas.count(cells, Ink.prime.on_dark) == 1229
  for outline in picture.outlines { expect canvas.count(cells, outline.color) >= 20 }
}

// Counts the pixels of primes that change when the rays are marked, in each theme.
fn hidden_pixels(chart: Chart, size: Int, top: Size, min_length: Int, coloring: Coloring) -> Int {
  theme = each(Theme.all)
  plain = picture_of(chart, size, 0, [coloring], theme: theme)
  bare = paint(plain)
  marked = paint(picture_of(chart, size, top, [coloring], min_length, theme))
  cells = plain.grid.bounds(chart)
  var hidden = 0
  for y in cells.top..cells.bottom() {
    for x in cells.left..cells.right() {
      color = bare.color_at(x, y)
      is_prime = [Ink.prime, Ink.twin, Ink.lone_prime].any(ink => color == theme.ink_color(ink))
      if is_prime and marked.color_at(x, y) != color { hidden += 1 }
    }
  }

  hidden
}

// Outlines once covered 56% of 4957 in the first of these, and 87% of 2 in the second.
test "crowded outlines hide no part of a prime" {
  expect hidden_pixels(Chart { layout: :triangle, first: 1, last: 10_000 }, 6, 30, 50, :primes) == 0
  expect hidden_pixels(Chart { layout: :hex, first: 1, last: 400 }, 6, 100, 3, :primes) == 0
}

test "no outline or badge hides part of a prime, at any size of cell" {
  chart = Chart { layout: each(Layout.all), first: 1, last: 60 }
  expect hidden_pixels(chart, each(1, 2, 3, 5, 6, 7, 12, 25, 60), 9, 3, each(:primes, :twins)) == 0
}

test "a ray keeps its colors where the outline of a close one runs along it" {
  chart = Chart { layout: :triangle, first: 41, last: 2_000_040 }
  picture = picture_of(chart, 1, top: 5, min_length: 707)
  canvas = paint(picture)
  colors = List.filled_by(1348, n => {
    pixel = picture.grid.place(chart.cell_of(n * n + 133 * n + 4529))
    canvas.color_at(pixel.left, pixel.top)
  })

  expect colors.count(color => color == Ink.prime.on_dark) == 558
  expect colors.count(color => color == Ink.not_prime.on_dark) == 790
  for number in samples.ray_numbers(chart, 5, 707) {
    pixel = picture.grid.place(chart.cell_of(number))
    expect canvas.color_at(pixel.left, pixel.top) == color_check.key_color(number, [:primes], :dark)
  }
}

test "an outline is painted all along its band, except over primes and rays' small cells" {
  chart = Chart { layout: each(Layout.all), first: 1, last: 120 }
  size = each(1, 4, 5, 6, 25)
  picture = Picture { ..picture_of(chart, size, top: 4), patches: [], labels: [] }
  on_rays =
    samples.ray_numbers(chart, 4, 3).map(number => picture.grid.place(chart.cell_of(number)))
  bare = paint(Picture { ..picture, outlines: [] })
  for outline in picture.outlines {
    marked = paint(Picture { ..picture, outlines: [outline] })
    around = outline.bounds().grown(2)
    for y in around.top..around.bottom() {
      for x in around.left..around.right() {
        distance = outline.distance_to(vec2(F64(x) + 0.5, F64(y) + 0.5))
        under = bare.color_at(x, y)
        pixel = Rect { left: x, top: y, width: 1, height: 1 }
        is_behind =
          under == Ink.prime.on_dark or (size < 5 and on_rays.any(cell => cell.overlaps(pixel)))
        shows = outline.radius <= distance <= outline.outer_radius() and not is_behind
        expect marked.color_at(x, y) == if shows { outline.color } else { under }
      }
    }
  }
}

test "outlines hide no part of a prime or of a ray's small cell, and do show everywhere else" (
  marked: MarkedChart,
) {
  picture = marked.picture()
  (canvas, bare) = (read_back(picture), paint(Picture { ..picture, outlines: [] }))
  clear = marked.clear_pixels()
  cells = picture.grid.bounds(picture.chart)
  for y in cells.top..cells.bottom() {
    for x in cells.left..cells.right() {
      outline = picture.outlines.last_where(line => {
        line.radius <= line.distance_to(vec2(F64(x) + 0.5, F64(y) + 0.5)) <= line.outer_radius()
      })

      expect canvas.color_at(x, y)
        == (clear.get((x, y)) else outline?.color else bare.color_at(x, y))
    }
  }
}
