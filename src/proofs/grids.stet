// Why no pixel is in two cells, and a window misses none.
part of grids

proof fn cells_are_apart(grid: Grid, upper: Cell, lower: Cell, x: Int, y: Int) {
  require grid.is_sound(), grid.covers(upper, x, y), grid.covers(lower, x, y)
  require upper.y >= lower.y
  claim upper == lower

  spec width = grid.cell_width
  spec high = grid.place(upper)
  spec low = grid.place(lower)
  prove upper.y - lower.y <= 1
  if upper.y == lower.y {
    prove high.left <= x < high.left + width
    prove low.left <= x < low.left + width
  } else {
    // The lower cell's tip reaches up around a seam, and the upper cell stays that far from its
    // seams.
    spec depth = y - low.top
    prove 0 <= depth < grid.tip and y - high.top == grid.row_height + depth
    spec reach = grid.taper(depth)
    spec seam = low.left + grid.apex(low)
    row_parity(-lower.y, grid.row_height)
    prove seam == high.left + (lower.x - upper.x) * width
    prove seam - reach <= x < seam + reach
  }
}

proof fn row_parity(row: Int, height: Int) {
  require height >= 1
  claim (row * height % (2 * height) == 0) == (row % 2 == 0)
}

proof fn compare_quotient(position: Int, size: Int, count: Int) {
  require size >= 1
  claim (count <= position.floor_div(size)) == (count * size <= position)
  claim (count >= position.floor_div(size)) == (count * size + size > position)
}
