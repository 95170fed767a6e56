import ./by_hand
import ./charts { Chart }
import ./layouts { Layout }
import ./samples { picture_of }

fn source_of(picture: Picture) -> Text {
  var bytes = List<u8>()
  write(picture, piece => bytes.extend(piece))
  bytes.into_text() else panic("SVG is text")
}

// Where each cell of this color starts, as "x y".
fn corners(source: Str, color: Color) -> List<Text> {
  var found = List<Text>()
  for line in source.lines() {
    path = line.strip_prefix("<path fill='{hex(color)}' d='M") else continue
    expect path.ends_with("z'/>")
    for cell in path.split('M') { found.push(cell.cut('h').0) }
  }

  found
}

// Up to 1,196, the numbers that aren't prime exactly fill one path.
test "every number is drawn once, in its own cell and color" {
  chart = Chart { layout: each(Layout.all), first: 1, last: each(1, 1196, 3000) }
  picture = picture_of(chart, 2)
  var primes = List<Text>(), others = List<Text>()
  for number in chart.first..=chart.last {
    cell = picture.grid.place(chart.cell_of(number))
    edit group = if by_hand.is_prime(number) { primes } else { others }
    group.push("{cell.left} {cell.top}")
  }

  source = source_of(picture)
  expect corners(source, Ink.prime.color) == primes
  expect corners(source, Ink.not_prime.color) == others
  expect Set.of(primes + others).size == chart.count()
}

expect cell_shape(Grid(:hex, 21)) == "l10.5 -6 10.5 6v12l-10.5 6 -10.5 -6z"

test "an outline runs down Euler's column, under its primes" {
  chart = Chart { layout: :triangle, first: 41, last: 1640 }
  source = source_of(picture_of(chart, 2, top: 1, min_length: 20))
  (before, after) = source.cut_text(
    "M4.25 1.00L4.25 79.00A3.25 3.25 0 0 1 -2.25 79.00L-2.25 1.00A3.25 3.25 0 0 1 4.25 1.00z"
  )
  expect after is not none and corners(before, Ink.prime.color).is_empty()
}
