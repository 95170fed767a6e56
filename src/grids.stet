// Where cells go in a picture, and what shape they are.
part proofs/grids

import ./charts { Chart }
import ./geometry { Rect }
import ./layouts { Cell, Layout }

// Smaller cells have too few pixels to look like hexagons, so they're laid like bricks.
const smallest_hexagon = 6

// A hexagon's top and bottom reach `tip` pixels in between the cells of the next row.
pub data Grid { cell_width: Int, row_height: Int, tip: Int, leans: Bool }

pub spec fn Grid.is_sound(self) -> Bool {
  @cell_width >= 1 and 0 <= @tip < @row_height and (@leans or @tip == 0)
}

pub fn Grid.new(layout: Layout, cell_width: Int) -> Grid {
  require cell_width >= 1
  claim result.is_sound()

  if layout != :hex {
    return Grid { cell_width, row_height: cell_width, tip: 0, leans: false }
  }

  row_height = (cell_width * 866 + 500) / 1000  // A regular hexagon's rows are √3 / 2 apart.
  tip = if cell_width < smallest_hexagon { 0 } else { (row_height + 1) / 3 }
  Grid { cell_width, row_height, tip, leans: true }
}

// The rectangle around a cell.
pub fn Grid.place(self, cell: Cell) -> Rect {
  claim result.width == @cell_width and result.height == @row_height + @tip

  lean = if @leans { (cell.y * @cell_width).floor_div(2) } else { 0 }
  Rect {
    left: cell.x * @cell_width + lean,
    top: -cell.y * @row_height,
    width: @cell_width,
    height: @row_height + @tip,
  }
}

// The rectangle around all of a chart's cells.
pub fn Grid.bounds(self, chart: Chart) -> Rect {
  var bounds = @place(chart.cell_of(chart.first))
  for cell in chart.rim() { bounds = bounds.union(@place(cell)) }
  bounds
}

// The lowest and the highest y of the cells whose rectangles overlap a window.
pub fn Grid.rows_in(self, window: Rect) -> (Int, Int) {
  (-(window.bottom() - 1).floor_div(@row_height), -(window.top - @tip).floor_div(@row_height))
}

// The same for x, in one row.
pub fn Grid.columns_in(self, window: Rect, y: Int) -> (Int, Int) {
  origin = @place(Cell { x: 0, y }).left
  (
    (window.left - origin).floor_div(@cell_width),
    (window.right() - 1 - origin).floor_div(@cell_width),
  )
}

pub proof fn window_misses_no_cell(grid: Grid, window: Rect, cell: Cell) {
  require grid.is_sound()
  claim if grid.place(cell).overlaps(window) returns is_in_window
      and grid.rows_in(window) returns rows
      and grid.columns_in(window, cell.y) returns columns {
    is_in_window == (rows.0 <= cell.y <= rows.1 and columns.0 <= cell.x <= columns.1)
  }

  spec origin = if grid.leans { (cell.y * grid.cell_width).floor_div(2) } else { 0 }
  compare_quotient(window.top + window.height - 1, grid.row_height, -cell.y)
  compare_quotient(window.top - grid.tip, grid.row_height, -cell.y)
  compare_quotient(window.left - origin, grid.cell_width, cell.x)
  compare_quotient(window.left + window.width - 1 - origin, grid.cell_width, cell.x)
}

// How far a hexagon's two points are from its left side. They have to meet the seams of the next
// rows, and if the width is odd, rows are staggered by just under and just over half of it in turn.
pub fn Grid.apex(self, cell: Rect) -> Int {
  is_even_row = cell.top % (2 * @row_height) == 0
  if is_even_row { @cell_width / 2 } else { @cell_width - @cell_width / 2 }
}

// Returns where a cell begins and ends on one line of its rectangle. The top tip is the complement
// of the bottom one, so that rows meet with no gaps.
pub fn Grid.span(self, cell: Rect, line: Int) -> (Int, Int) {
  // Between its tips a cell has its full width, so in a sound grid no number vanishes.
  claim if @tip <= line < @row_height {
    result.0 == cell.left and result.1 == cell.left + cell.width
  }

  if line < @tip {
    middle = cell.left + @apex(cell)
    return (middle - @taper(line), middle + @taper(line))
  }

  inset = if line >= @row_height { @taper(line - @row_height) } else { 0 }
  (cell.left + inset, cell.right() - inset)
}

fn Grid.taper(self, depth: Int) -> Int { (2 * depth + 1) * @cell_width / (4 * @tip) }

// The pixels that `place` and `span` give a cell on one line of the picture.
pub fn Grid.span_at(self, cell: Cell, y: Int) -> (Int, Int)? {
  rect = @place(cell)
  if rect.top <= y < rect.bottom() { @span(rect, y - rect.top) } else { none }
}

pub spec fn Grid.covers(self, cell: Cell, x: Int, y: Int) -> Bool {
  @span_at(cell, y) is some((left, right)) and left <= x < right
}

pub proof fn no_pixel_is_in_two_cells(grid: Grid, one: Cell, other: Cell, x: Int, y: Int) {
  require grid.is_sound(), grid.covers(one, x, y), grid.covers(other, x, y)
  claim one == other

  if one.y >= other.y {
    cells_are_apart(grid, one, other, x, y)
  } else {
    cells_are_apart(grid, other, one, x, y)
  }
}

expect Grid(:square, 10).bounds(Chart { layout: :square, first: 1, last: 16 })
  == Rect { left: -10, top: -20, width: 40, height: 40 }

expect Grid(:hex, 10).bounds(Chart { layout: :hex, first: 1, last: 7 })
  == Rect { left: -10, top: -9, width: 30, height: 30 }
