// A range of whole numbers, wound into a layout.
import ./layouts { Cell, Layout }

// The sieve goes two past the chart, to see whether its last number has a twin, and the end of that
// range has to fit in an Int.
pub const largest_number = Int.max_value() - 3

pub data Chart { layout: Layout, first: Int, last: Int } where 0 <= first <= last <= largest_number

pub fn Chart.count(self) -> Int { @last - @first + 1 }

// The outermost ring, which the range may only partly fill.
pub fn Chart.outer_ring(self) -> Int { @layout.ring_of(@last - @first) }

// The length of the widest row, if the outer ring were full.
pub fn Chart.cells_across(self) -> Int { 2 * @outer_ring() + 1 }

// The cells of the two outer rings, which include every cell on the chart's edge.
pub fn Chart.rim(self) -> List<Cell> {
  from = @layout.ring_start(max(@outer_ring() - 1, 0))
  List.filled_by(@count() - from, at => @layout.cell_of(from + at))
}

pub fn Chart.cell_of(self, number: Int) -> Cell {
  require @first <= number <= @last

  claim @number_at(result) == number

  @layout.cell_of(number - @first)
}

// Returns none for a cell that's outside the chart.
pub fn Chart.number_at(self, cell: Cell) -> Int? {
  claim if result is some(number) { @first <= number <= @last }

  index = try @layout.index_at(cell)
  if index < @count() { @first + index } else { none }
}

pub proof fn no_number_has_a_second_cell(chart: Chart, cell: Cell) {
  claim if chart.number_at(cell) is some(number) { chart.cell_of(number) == cell }

  if chart.number_at(cell) is some(number) {
    layouts.no_index_has_two_cells(chart.layout, cell, chart.cell_of(number))
  }
}

test "a chart can stop partway around a ring" {
  chart = Chart { layout: :square, first: 41, last: 43 }
  expect chart.cell_of(41) == Cell { x: 0, y: 0 }
  expect chart.number_at(Cell { x: 1, y: 1 }) == 43
  expect chart.number_at(Cell { x: 0, y: 1 }) is none
  expect chart.outer_ring() == 1
}
