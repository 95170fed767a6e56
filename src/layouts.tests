// Lists the indexes in the given rows, from the top, leaving out those from `count` on.
fn rows(layout: Layout, count: Int) -> List<List<Int>> {
  var found = List<List<Int>>()
  for y in reverse -3..4 {
    row = List.filled_by(7, at => Cell { x: at - 3, y }).filter_map(cell => layout.index_at(cell))
    found.push(row.filter(index => index < count))
  }

  found.filter(row => not row.is_empty())
}

expect rows(:square, 16) == [[15, 14, 13, 12], [4, 3, 2, 11], [5, 0, 1, 10], [6, 7, 8, 9]]

expect rows(:hex, 19)
  == [[10, 9, 8], [11, 2, 1, 7], [12, 3, 0, 6, 18], [13, 4, 5, 17], [14, 15, 16]]

expect rows(:triangle, 9) == [[0], [1, 2, 3], [4, 5, 6, 7, 8]]

test "a spiral always moves on to a cell that it shares a side with" (index: u32) {
  layout = each(Layout.square, Layout.hex)
  from = layout.cell_of(index)
  to = layout.cell_of(Int(index) + 1)
  (across, up) = (to.x - from.x, to.y - from.y)
  expect across.abs() + up.abs() == 1 or (layout == :hex and across * up == -1)
}

test "a cell's index leads back to it" (layout: Layout, x: i16, y: i16) {
  cell = Cell { x, y }
  if layout.index_at(cell) is some(index) { expect layout.cell_of(index) == cell }
}
