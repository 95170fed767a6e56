import ./by_hand
import ./charts { Chart }
import ./color_check { MarkedChart, each_sample, expect_true_colors }
import ./geometry { pixel_of }
import ./layouts { Layout }
import ./on_paper
import ./samples { bytes_of, picture_of }
import ./svg_reader {
  attribute, number_in, pixels_over_outlines, shapes_in, strokes_in, top_color, writings_in,
}
import ./themes { Theme }
import ./walls { Across, Paper }

fn source_of(picture: Picture) -> Text {
  bytes_of(add => write(picture, add)).into_text() else panic("SVG is text")
}

// Returns the tag that places a sheet's piece, what's drawn in the piece, and the rest of the file.
fn sheet_parts(picture: Picture, wall: Wall, sheet: Sheet) -> (Text, Text, Text) {
  bytes = bytes_of(add => write_sheet(picture, wall, sheet, add))
  lines = (bytes.utf8() else panic("SVG is text")).lines()
  start = lines.find_last_where(line => line.starts_with("<svg")) else panic("no piece")
  end = lines.find("</svg>") else panic("the piece doesn't end")
  (lines[start], lines[start + 1..end].join("\n"), (lines[..start] + lines[end + 1..]).join("\n"))
}

// What `pixels_over_outlines` finds on all the sheets that show part of the chart.
fn pixels_on_sheets(picture: Picture, paper: Paper, across: Across) -> Map<(Int, Int), Color> {
  wall = Wall { paper, across, poster: picture.frame }
  var pixels = Map<(Int, Int), Color>()
  for sheet in wall.sheets() {
    if not sheet.piece.overlaps(picture.grid.bounds(picture.chart)) { continue }
    for pixel, color in pixels_over_outlines(sheet_parts(picture, wall, sheet).1, sheet.piece) {
      pixels[pixel] = color
    }
  }

  pixels
}

// Text is centered to a whole pixel.
fn is_near(one: Point, other: Point) -> Bool { (one - other).length() < 1.0 }

// The corner of each two-pixel cell that's drawn in this color, in order.
fn cells_in(source: Str, color: Color) -> List<(Int, Int)> {
  var found = List<(Int, Int)>()
  for shape in shapes_in(source).0.filter(shape => shape.color == color) {
    rect = shape.rect()
    for x in rect.left..rect.right() by 2 {
      for y in rect.top..rect.bottom() by 2 { found.push((x, y)) }
    }
  }

  found.sorted()
}

// Up to 7,927, the primes exactly fill one path in the square spiral, where 2 and 3 are one shape.
test "every number is drawn once, in its own cell and color" {
  chart = Chart { layout: each(Layout.all), first: 1, last: each(1, 1196, 3000, 7927, 10_000) }
  picture = picture_of(chart, 2)
  var primes = List<(Int, Int)>(), others = List<(Int, Int)>()
  for number in chart.first..=chart.last {
    cell = picture.grid.place(chart.cell_of(number))
    edit group = if by_hand.is_prime(number) { primes } else { others }
    group.push((cell.left, cell.top))
  }

  source = source_of(picture)
  expect cells_in(source, Ink.prime.on_dark) == primes.sorted()
  expect cells_in(source, Ink.not_prime.on_dark) == others.sorted()
  expect Set.of(primes + others).size == chart.count()
}

expect source_of(picture_of(Chart { layout: :hex, first: 1, last: 1 }, 21))
  .contains("d='M0 6l10 -6 11 6v12l-11 6 -10 -6z'")

test "an outline runs down Euler's column, under its primes" {
  chart = Chart { layout: :triangle, first: 41, last: 1640 }
  source = source_of(picture_of(chart, 2, top: 1, min_length: 20))
  (before, after) = source.cut_text(
    "M4.25 2.50L4.25 80.50A3.25 3.25 0 0 1 -2.25 80.50L-2.25 2.50A3.25 3.25 0 0 1 4.25 2.50z"
  )
  expect after is not none and cells_in(before, Ink.prime.on_dark).is_empty()
}

test "primes are drawn after every outline, at any size of cell" {
  chart = Chart { layout: each(Layout.all), first: 1, last: 400 }
  coloring = each(inks.Coloring.all)
  theme = each(Theme.all)
  lines =
    source_of(picture_of(chart, each(1, 5, 6, 7, 25, 120), 30, [coloring], theme: theme)).lines()
  last_outline = lines.find_last_where(line => line.contains("stroke=")) else panic("no outline")
  prime_inks: [Ink] = if coloring == :twins { [:twin, :lone_prime] } else { [:prime] }
  for ink in prime_inks {
    start = "<path fill='{hex(theme.ink_color(ink))}'"
    expect lines.find_where(line => line.starts_with(start)) is some(at) and at > last_outline
  }
}

test "each cell has the color that the key gives for its number, and nothing else is drawn there" {
  sample = each_sample()
  (cells, rects) = shapes_in(source_of(sample.picture))
  shapes = cells + rects[1..]  // The first rectangle is the paper.
  expect_true_colors(sample, (x, y) => {
    covering = shapes.filter(shape => shape.covers(vec2(F64(x) + 0.5, F64(y) + 0.5)))
    expect covering.size == 1
    covering[0].color
  })

  Picture { chart, grid, .. } = sample.picture
  expect cells.sum(shape => shape.area()) == F64(chart.count() * grid.cell_width * grid.row_height)
}

test "hexagons of any size meet three to a corner, with no gaps or overlaps" {
  chart = Chart { layout: :hex, first: 1, last: 91 }
  picture = picture_of(chart, each(6..30))
  (hexagons, _) = shapes_in(source_of(picture))
  expect hexagons.size == 91 and hexagons.all(hexagon => hexagon.corners.size == 6)

  // The numbers above 61 are on the edge.
  for number in 1..=61 {
    center = picture.grid.place(chart.cell_of(number)).center()
    hexagon = hexagons.first_where(shape => shape.covers(center)) else panic("a cell is missing")
    for corner in hexagon.corners {
      expect hexagons.count(other => other.corners.has(corner)) == 3
    }
  }
}

test "the numbers are written where winding them on paper puts them" {
  chart = Chart { layout: each(Layout.all), first: 41, last: 400 }
  writings = writings_in(source_of(picture_of(chart, 60)))
  (across, down) = if chart.layout == :hex { (30, 52) } else { (60, 60) }
  for (x, y), number in on_paper.wind(chart) {
    writing = writings[number - chart.first]
    expect writing.text == "{number}"
    expect is_near(writing.center - writings[0].center, vec2(F64(x * across), F64(-y * down)))
  }
}

test "each formula's numbers run in the direction that's printed, inside the outline with its badge" {
  (layout, direction_count) = each((Layout.square, 8), (Layout.hex, 6), (Layout.triangle, 3))
  source = source_of(picture_of(Chart { layout, first: 0, last: 599 }, 60, top: 1000))
  writings = writings_in(source)
  headings = writings.find_where(writing => writing.text == "#") else panic("no ranking")
  strokes = strokes_in(source)
  var directions = Set<Text>()
  for at, row in writings[headings + 7..].chunks(7).list() {
    [place, formula, range, direction, _, _, _] = row else panic("a row has seven columns")
    last_n = range.text.trim_prefix("0 to ").to_int() else panic("not a range")
    centers = List.filled_by(last_n + 1, n => writings[by_hand.evaluate(formula.text, n)].center)
    step = (centers[last_n] - centers[0]).scale(1.0 / F64(last_n))
    expect step.length() < 90.0
    for n, center in centers { expect is_near(center, centers[0] + step.scale(F64(n))) }
    expect direction.text == on_paper.direction_name(pixel_of(step.x + 0.5), pixel_of(0.5 - step.y))
    directions.add(direction.text)

    // Each ray has an outline, and then a line that leads on to its badge.
    (outline, leader, badge) = (strokes[2 * at], strokes[2 * at + 1], writings[600 + at])
    expect is_near(outline.from, centers[0]) and is_near(outline.to, centers[last_n])
    expect (leader.from - outline.to).length() < 40.0 and (leader.to - badge.center).length() < 2.0
    expect badge.text == place.text == "{at + 1}"
    expect outline.color == leader.color == formula.color
  }

  expect directions.size == direction_count
}

test "each pixel of a sheet's piece has the poster's color, and no shape is there for nothing" {
  chart = Chart { layout: each(Layout.all), first: 1, last: 150 }
  picture = picture_of(chart, each(1, 5, 7), 2, [:divisors], theme: each(Theme.all))
  wall = Wall { paper: :a4, across: 20, poster: picture.frame }
  (cells, rects) = shapes_in(source_of(picture))
  poster = rects[..1] + cells + rects[1..]
  for sheet in wall.sheets() {
    piece = sheet.piece
    (own_cells, own_rects) = shapes_in(sheet_parts(picture, wall, sheet).1)
    expect (own_cells + own_rects[1..]).all(shape => shape.comes_near(piece))

    drawn = own_rects[..1] + own_cells + own_rects[1..]
    expected = poster.filter(shape => shape.comes_near(piece))
    for y in piece.top..piece.bottom() {
      for x in piece.left..piece.right() {
        expect top_color(drawn, x, y) == top_color(expected, x, y)
      }
    }
  }
}

test "a sheet has every label and outline that reaches its piece, with the primes on top" {
  chart = Chart { layout: each(Layout.all), first: 1, last: 150 }
  picture = picture_of(chart, 30, top: 9)
  wall = Wall { paper: :letter, across: each(1, 3, 11), poster: picture.frame }
  for sheet in wall.sheets() {
    lines = sheet_parts(picture, wall, sheet).1.lines()
    for label in picture.labels {
      is_drawn = lines.has(text_element(label).trim())
      if label.bounds().overlaps(sheet.piece) { expect is_drawn }
      if not label.bounds().grown(10).overlaps(sheet.piece) { expect not is_drawn }
    }

    primes = lines.find_where(line => line.starts_with("<path fill='{hex(Ink.prime.on_dark)}'"))
    for outline in picture.outlines {
      at = lines.find(outline_element(outline).trim())
      expect (at is not none) == outline.may_show_in(sheet.piece)
      if at is some(under) and primes is some(over) { expect under < over }
    }
  }
}

test "a sheet is the paper's size, with its piece, trim marks and label inside the margins" {
  (paper, width, height) = each(
    (Paper.a4, 210.0, 297.0),
    (Paper.a3, 297.0, 420.0),
    (Paper.a0, 841.0, 1189.0),
    (Paper.letter, 215.9, 279.4),
  )

  picture = picture_of(Chart { layout: :square, first: 1, last: 400 }, 25, top: 1)
  wall = Wall { paper, across: each(1, 4), poster: picture.frame }
  for sheet in wall.sheets() {
    (tag, _, around) = sheet_parts(picture, wall, sheet)
    [root, style, white, marks, label, "</svg>"] = around.lines() else panic("something's amiss")
    expect root.contains("width='{width}mm' height='{height}mm' viewBox='0 0 {width} {height}'")
    expect style.contains("@page \{ size: {width}mm {height}mm; margin: 0 }")
    expect white == "<rect x='0' y='0' width='{width}' height='{height}' fill='#ffffff'/>"

    piece = sheet.piece
    expect attribute(tag, "viewBox") == "{piece.left} {piece.top} {piece.width} {piece.height}"
    expect attribute(tag, "x") == attribute(tag, "y") == "10"
    (right, bottom) = (width - 10.0, 10.0 + number_in(attribute(tag, "height")))
    pixel = (width - 20.0) / F64(piece.width)
    expect (10.0 + number_in(attribute(tag, "width")) - right).abs() < 1e-9
    expect (10.0 + F64(piece.height) * pixel - bottom).abs() < 1e-9
    expect bottom <= height - 10.0 + 1e-9 < bottom + pixel

    // Each mark is in line with an edge, and clear of the piece and of the paper's outer 5 mm.
    ends = attribute(marks, "d")[1..].split_in(ascii_set("ML")).map(end => {
      [x, y] = end.words().map(word => number_in(word)) else panic("not a point")
      vec2(x, y)
    })

    for corner in [vec2(10.0, 10.0), vec2(right, 10.0), vec2(10.0, bottom), vec2(right, bottom)] {
      near = ends.filter(end => (end - corner).length() < 5.0)
      expect near.count(end => (end.x - corner.x).abs() < 0.01) == 2
      expect near.count(end => (end.y - corner.y).abs() < 0.01) == 2
    }

    expect ends.size == 16
    for end in ends {
      expect 5.1 <= end.x <= width - 5.1 and 5.1 <= end.y <= height - 5.1
      expect not (9.9 < end.x < right + 0.1 and 9.9 < end.y < bottom + 0.1)
    }

    rows = wall.sheets().size / wall.across
    expect label.ends_with(
      ">row {sheet.row} of {rows}, column {sheet.column} of {wall.across}</text>"
    )
    (baseline, size) = (number_in(attribute(label, "y")), number_in(attribute(label, "font-size")))
    expect baseline - size >= 5.0 and baseline + size / 2.0 <= 10.0
    expect 10.0 < number_in(attribute(label, "x")) < 20.0
  }
}

test "primes and rays' small cells go over the outlines, on the poster and on its sheets" (
  marked: MarkedChart,
  across: Across,
) {
  picture = marked.picture()
  clear = marked.clear_pixels()
  if not picture.outlines.is_empty() {
    expect pixels_over_outlines(source_of(picture), picture.frame) == clear
  }

  on_sheets = pixels_on_sheets(picture, :a4, across)
  for pixel, color in clear { expect on_sheets.get(pixel) == color }
}

test "on sheets, five close rays keep the colors of their counts of divisors" {
  set_time_limit(120s)
  chart = Chart { layout: :triangle, first: 59, last: 2_000_058 }
  picture = picture_of(chart, 1, 5, [:divisors], 707, :light)
  on_sheets = pixels_on_sheets(picture, :a3, 2)
  for number in samples.ray_numbers(chart, 5, 707) {
    cell = picture.grid.place(chart.cell_of(number))
    expect on_sheets.get((cell.left, cell.top))
      == color_check.key_color(number, [:divisors], :light)
  }
}
