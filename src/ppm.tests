import ./by_hand
import ./charts { Chart }
import ./layouts { Layout }
import ./samples { picture_of }

fn Canvas.color_at(self, x: Int, y: Int) -> Color {
  at = 3 * ((y - @frame.top) * @frame.width + x - @frame.left)
  u32(@bytes[at]) * 65536 + u32(@bytes[at + 1]) * 256 + @bytes[at + 2]
}

fn Canvas.count(self, rect: Rect, color: Color) -> Int {
  var count = 0
  for y in rect.top..rect.bottom() {
    for x in rect.left..rect.right() {
      if @color_at(x, y) == color { count += 1 }
    }
  }

  count
}

test "at the smallest size, each number is exactly one pixel of the right color" {
  chart = Chart { layout: each(Layout.all), first: 1, last: 1000 }
  picture = picture_of(chart, 1)
  canvas = paint(picture)
  bounds = picture.grid.bounds(chart)
  expect canvas.count(bounds, Ink.prime.color) == 168
  expect canvas.count(bounds, Ink.not_prime.color) == 832
  for number in 1..=1000 {
    pixel = picture.grid.place(chart.cell_of(number))
    expect (canvas.color_at(pixel.left, pixel.top) == Ink.prime.color) == by_hand.is_prime(number)
  }
}

test "hexagons of any size meet with no gaps" {
  size = each(1..24)
  chart = Chart { layout: :hex, first: 1, last: 91 }
  picture = Picture { ..picture_of(chart, size), labels: [] }
  middle = picture.grid.place(chart.cell_of(1)).grown(2 * size)
  expect paint(picture).count(middle, pictures.background) == 0
}

test "the font can write every name that may be on a chart" {
  var names = Ink.all.map(ink => copy ink.meaning)
  for layout in Layout.all {
    names.push(layout.title)
    for direction in layout.directions() { names.push(direction.name) }
  }

  for name in names {
    font.each_dot(name, (x, _) => { expect x < font.width(name) })
  }
}

type SmallCell = Int where 1 <= it <= 30

test "nothing is painted off the paper" (
  layout: Layout,
  first: u32,
  more: u8,
  size: SmallCell,
  top: u8,
  coloring: inks.Coloring,
) {
  picture = picture_of(Chart { layout, first, last: Int(first) + more }, size, top, coloring)
  expect paint(picture).bytes.size == 3 * picture.frame.width * picture.frame.height
}

test "outlines are painted, and hide no prime" {
  chart = Chart { layout: each(Layout.all), first: 1, last: 10_000 }
  picture = picture_of(chart, 1, top: 5, min_length: 20)
  canvas = paint(picture)
  cells = picture.grid.bounds(chart)
  expect canvas.count(cells, Ink.prime.color) == 1229
  for outline in picture.outlines { expect canvas.count(cells, outline.color) >= 20 }
}
