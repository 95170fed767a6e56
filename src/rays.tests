import ./by_hand
import ./layouts { Layout }
import ./on_paper { n_squared_term }

fn formulas(chart: Chart, min_length: Int) -> List<Text> {
  find(chart, min_length).map(ray => "{ray.direction.name}: {ray.formula.text()}").sorted()
}

expect formulas(Chart { layout: :triangle, first: 41, last: 140 }, 10)
  == ["down-left: n² + 41", "down-right: n² + 2n + 41", "down: n² + n + 41"]

expect formulas(Chart { layout: :square, first: 1, last: 121 }, 6).has("down-right: 4n² + 4n + 1")
expect formulas(Chart { layout: :hex, first: 1, last: 91 }, 6).has("right: 3n² + 3n + 1")

// The numbers from a cell to the chart's edge.
fn numbers_from(chart: Chart, origin: Cell, direction: Direction) -> List<Int> {
  var numbers = List<Int>(), cell = origin
  while chart.number_at(cell) is some(number) {
    numbers.push(number)
    cell = Cell { x: cell.x + direction.x, y: cell.y + direction.y }
  }

  numbers
}

fn gaps(numbers: [Int]) -> List<Int> {
  List.filled_by(numbers.size - 1, at => numbers[at + 1] - numbers[at])
}

fn is_rising_quadratic(numbers: [Int], layout: Layout) -> Bool {
  numbers.size >= 3
    and numbers[0] < numbers[1]
    and gaps(gaps(numbers)).all(growth => growth == 2 * n_squared_term(layout))
}

test "a line that only fits a quadratic with another n² term isn't a ray" {
  chart = Chart { layout: :square, first: 1, last: 49 }
  up_right = Direction { name: "up-right", x: 1, y: 1 }
  expect numbers_from(chart, chart.cell_of(9), up_right) == [9, 11, 29]  // 8n² - 6n + 9
  expect not find(chart, 3).any(ray => ray.numbers(chart).has(11) and ray.direction == up_right)
}

// Tries every direction from every cell, and keeps the rays that aren't the tail of a longer one.
fn rays_by_hand(chart: Chart, min_length: Int) -> List<List<Int>> {
  var found = List<List<Int>>()
  for number in chart.first..=chart.last {
    for direction in chart.layout.directions() {
      origin = chart.cell_of(number)
      numbers = numbers_from(chart, origin, direction)
      longer = numbers_from(chart, origin.moved(direction, -1), direction)
      if numbers.size >= min_length
          and is_rising_quadratic(numbers, chart.layout)
          and not is_rising_quadratic(longer, chart.layout) {
        found.push(numbers)
      }
    }
  }

  found
}

type SmallMinimum = Int where 3 <= it <= 12

test "the search finds just the rays that trying every cell does" (
  layout: Layout,
  first: u32,
  more: u8,
  min_length: SmallMinimum,
) {
  chart = Chart { layout, first, last: Int(first) + more }
  expect find(chart, min_length).map(ray => ray.numbers(chart)).sorted()
    == rays_by_hand(chart, min_length).sorted()
}

test "rays are found among the largest numbers" {
  last = charts.largest_number
  chart = Chart { layout: each(Layout.all), first: last - 2000, last }
  expect find(chart, 3).map(ray => ray.numbers(chart)).sorted() == rays_by_hand(chart, 3).sorted()
}

test "a formula, read back from its text, gives the numbers on its ray" (
  layout: Layout,
  first: u32,
  more: u8,
) {
  chart = Chart { layout, first, last: Int(first) + more }
  for ray in find(chart, 3) {
    for n, number in ray.numbers(chart) { expect by_hand.evaluate(ray.formula.text(), n) == number }
  }
}
