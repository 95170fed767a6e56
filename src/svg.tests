import ./by_hand
import ./charts { Chart }
import ./layouts { Layout }
import ./samples { picture_of }

fn source_of(picture: Picture) -> Text {
  var bytes = List<u8>()
  write(picture, piece => bytes.extend(piece))
  bytes.into_text() else panic("SVG is text")
}

// The corner of each two-pixel cell that's drawn in this color, in order.
fn corners(source: Str, color: Color) -> List<(Int, Int)> {
  var found = List<(Int, Int)>()
  for line in source.lines() {
    path = line.strip_prefix("<path fill='{hex(color)}' d='M") else continue
    expect path.ends_with("z'/>")
    for shape in path.split('M') {
      numbers = shape.replace("h", " ").replace("v", " ").words().filter_map(word => word.to_int())
      [left, top, width, height] = numbers else panic("not a rectangle")
      for x in left..left + width by 2 {
        for y in top..top + height by 2 { found.push((x, y)) }
      }
    }
  }

  found.sorted()
}

// Up to 7,927, the primes exactly fill one path in the square spiral, where 2 and 3 are one shape.
test "every number is drawn once, in its own cell and color" {
  chart = Chart { layout: each(Layout.all), first: 1, last: each(1, 1196, 3000, 7927, 10_000) }
  picture = picture_of(chart, 2)
  var primes = List<(Int, Int)>(), others = List<(Int, Int)>()
  for number in chart.first..=chart.last {
    cell = picture.grid.place(chart.cell_of(number))
    edit group = if by_hand.is_prime(number) { primes } else { others }
    group.push((cell.left, cell.top))
  }

  source = source_of(picture)
  expect corners(source, Ink.prime.color) == primes.sorted()
  expect corners(source, Ink.not_prime.color) == others.sorted()
  expect Set.of(primes + others).size == chart.count()
}

expect source_of(picture_of(Chart { layout: :hex, first: 1, last: 1 }, 21))
  .contains("d='M0 6l10.5 -6 10.5 6v12l-10.5 6 -10.5 -6z'")

test "an outline runs down Euler's column, under its primes" {
  chart = Chart { layout: :triangle, first: 41, last: 1640 }
  source = source_of(picture_of(chart, 2, top: 1, min_length: 20))
  (before, after) = source.cut_text(
    "M4.25 1.00L4.25 79.00A3.25 3.25 0 0 1 -2.25 79.00L-2.25 1.00A3.25 3.25 0 0 1 4.25 1.00z"
  )
  expect after is not none and corners(before, Ink.prime.color).is_empty()
}

test "primes are drawn after every outline, at any size of cell" {
  chart = Chart { layout: each(Layout.all), first: 1, last: 400 }
  coloring = each(inks.Coloring.all)
  lines = source_of(picture_of(chart, each(1, 5, 6, 7, 25, 120), 30, coloring)).lines()
  last_outline = lines.find_last_where(line => line.contains("stroke=")) else panic("no outline")
  prime_inks: [Ink] = if coloring == :twins { [:twin, :lone_prime] } else { [:prime] }
  for ink in prime_inks {
    expect lines.find_where(line => line.starts_with("<path fill='{hex(ink.color)}'")) is some(at)
      and at > last_outline
  }
}
