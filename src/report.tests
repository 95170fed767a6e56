import ./geometry { Rect }

test "a wall's size has commas, and its cells have two decimals" {
  wall = Wall { paper: :a0, across: 20, poster: Rect { left: 0, top: 0, width: 3981, height: 500 } }
  expect wall_size(wall, 250)
    == "20 across and 2 down on a0: 16,342 × 2,053 mm, with cells 1,026.25 mm wide.\n"
  expect wall_size(wall, 1).ends_with(" 4.11 mm wide.\n")
  expect wall_size(wall, 10).ends_with(" 41.05 mm wide.\n")
}

expect leftovers(1979) == "Removed 1,979 leftover sheets.\n"
