fn wall_of(paper: Paper, across: Across, width: Int, height: Int) -> Wall {
  Wall { paper, across, poster: Rect { left: -7, top: -30, width, height } }
}

test "a piece is as many whole pixels tall as fit between the margins" {
  // These pieces are ten pixels to the millimeter.
  (paper, width, height) = each(
    (Paper.a4, 1900, 2770),
    (Paper.a3, 2770, 4000),
    (Paper.a0, 8210, 11_690),
    (Paper.letter, 1959, 2594),
  )

  expect wall_of(paper, 1, width, height).sheets().map(sheet => sheet.piece)
    == [Rect { left: -7, top: -30, width, height }]
  expect wall_of(paper, 1, width, height + 1).down() == 2
  expect wall_of(paper, 1, width - 1, height).piece_height() == height - 2
}

test "sheets are in reading order, and the last of a row or column may reach past the poster" {
  expect wall_of(:a0, 2, 1073, 1240).sheets() == [
    Sheet { row: 1, column: 1, piece: Rect { left: -7, top: -30, width: 537, height: 764 } },
    Sheet { row: 1, column: 2, piece: Rect { left: 530, top: -30, width: 537, height: 764 } },
    Sheet { row: 2, column: 1, piece: Rect { left: -7, top: 734, width: 537, height: 764 } },
    Sheet { row: 2, column: 2, piece: Rect { left: 530, top: 734, width: 537, height: 764 } },
  ]
}

test "a printed length rounds halves up" {
  wall = wall_of(:a4, 1, 760, 100)  // A pixel is a quarter of a millimeter.
  expect [1, 2, 5, 6, 10].map(pixels => wall.printed_length(pixels, 1)) == [0, 1, 1, 2, 3]
  expect wall.printed_length(1, 10) == 3
}

test "a sheet could be in rows 01 to 99 and columns 01 to 20, and nowhere else" {
  var expected = List<Text>()
  for row in 101..=199 {
    for column in 101..=120 {
      expected.push("Wall.v2-r{"{row}".last_bytes(2)}-c{"{column}".last_bytes(2)}.Svg")
    }
  }

  expect possible_names("Wall.v2.Svg") == expected
}
