// A range of whole numbers, wound into a layout.
import ./layouts { Cell, Layout }

// The sieve goes two past the chart, to see whether its last number has a twin, and the end of that
// range has to fit in an Int.
pub const largest_number = Int.max_value() - 3

pub data Chart { layout: Layout, first: Int, last: Int } where 0 <= first <= last <= largest_number

pub fn Chart.count(self) -> Int { @last - @first + 1 }

// The outermost ring, which the range may only partly fill.
pub fn Chart.outer_ring(self) -> Int { @layout.ring_of(@last - @first) }

// The length of the widest row, if the outer ring were full.
pub fn Chart.cells_across(self) -> Int { 2 * @outer_ring() + 1 }

// The cells of the two outer rings, in order. That's all of a spiral's edge, and a triangle's base.
pub fn Chart.rim(self) -> List<Cell> {
  claim @is_rim(result)
  claim every at, cell in result { not result[..at].has(cell) }

  from = @layout.ring_start(max(@outer_ring() - 1, 0))
  cells = List.filled_by(@count() - from, at => @layout.cell_of(from + at))
  prove every cell: Cell {
    if @is_on_rim(cell.x, cell.y) { cells.has(cell) }
  } by {
    layouts.index_is_in_its_ring(@layout, cell.x, cell.y)
    spec index = @layout.exact_index(cell.x, cell.y) else 0
    prove from <= index < @count()
    layouts.no_index_has_two_cells(@layout, cell, cells[index - from])
  }

  cells
}

pub spec fn Chart.is_rim(self, cells: [Cell]) -> Bool {
  every cell: Cell {
    if @is_on_rim(cell.x, cell.y) { cells.has(cell) }
  }
}

// Whether a cell is on the chart, and the chart stops by the end of the next ring.
pub spec fn Chart.is_on_rim(self, x: Int, y: Int) -> Bool {
  @exact_number(x, y) is not none
    and @last - @first <= @layout.ring_end(@layout.exact_ring(x, y) + 1)
}

pub fn Chart.cell_of(self, number: Int) -> Cell {
  require @first <= number <= @last

  claim @number_at(result) == number

  @layout.cell_of(number - @first)
}

// Returns none for a cell that's outside the chart.
pub fn Chart.number_at(self, cell: Cell) -> Int? {
  claim if result is some(number) { @first <= number <= @last }
  claim result == @exact_number(cell.x, cell.y)

  index = try @layout.index_at(cell)
  if index < @count() { @first + index } else { none }
}

// The same for a cell that's any distance out.
pub spec fn Chart.exact_number(self, x: Int, y: Int) -> Int? {
  index = try @layout.exact_index(x, y)
  if @first + index <= @last { @first + index } else { none }
}

pub proof fn no_number_has_a_second_cell(chart: Chart, cell: Cell) {
  claim if chart.number_at(cell) is some(number) { chart.cell_of(number) == cell }

  if chart.number_at(cell) is some(number) {
    layouts.no_index_has_two_cells(chart.layout, cell, chart.cell_of(number))
  }
}

test "a chart can stop partway around a ring" {
  chart = Chart { layout: :square, first: 41, last: 43 }
  expect chart.cell_of(41) == Cell { x: 0, y: 0 }
  expect chart.number_at(Cell { x: 1, y: 1 }) == 43
  expect chart.number_at(Cell { x: 0, y: 1 }) is none
  expect chart.outer_ring() == 1
}
