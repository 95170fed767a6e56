// Cuts a poster into pieces, one for each sheet of paper.
import ./geometry { Rect }

// Lengths on paper are in tenths of a millimeter, which keeps them whole.
pub const millimeter = 10
pub const margin = 10 * millimeter

// A sheet's name has two digits for its row.
pub const most_rows = 99
const most_columns = 20

pub table Paper | width: Int | height: Int {
  a4            | 2100       | 2970
  a3            | 2970       | 4200
  a0            | 8410       | 11890
  letter        | 2159       | 2794
}

pub fn Paper.inner_width(self) -> Int { @width - 2 * margin }
pub fn Paper.inner_height(self) -> Int { @height - 2 * margin }

pub type Across = Int where 1 <= it <= most_columns

// `poster` is the poster's frame, in pixels.
pub data Wall { paper: Paper, across: Across, poster: Rect }
  where poster.width >= 1 and poster.height >= 1

// Rows and columns count from 1. `piece` is in the poster's pixels, and may reach past its edge.
pub data Sheet { row: Int, column: Int, piece: Rect }

pub fn Sheet.file_name(self, poster_name: Str) -> Text { sheet_name(poster_name, @row, @column) }

// Puts the row and the column before the name's last dot, as in wall-r01-c02.svg.
fn sheet_name(poster_name: Str, row: Int, column: Int) -> Text {
  (stem, some(ending)) = poster_name.cut_last('.') else panic("a name with no ending was refused")
  "{stem}-r{row.zero_pad(2)}-c{column.zero_pad(2)}.{ending}"
}

// Returns every name that a sheet could have, on a wall of any size.
pub fn possible_names(poster_name: Str) -> List<Text> {
  claim result.size == 99 * 20
  claim every row in 1..=99 {
    every column in 1..=20 {
      result[(row - 1) * 20 + column - 1] == sheet_name(poster_name, row, column)
    }
  }

  // The whole poster is never taken for a sheet.
  claim not result.has(poster_name)

  List.filled_by(most_rows * most_columns, at => {
    sheet_name(poster_name, at / most_columns + 1, at % most_columns + 1)
  })
}

pub fn Wall.piece_width(self) -> Int {
  claim result >= 1 and (result - 1) * @across < @poster.width <= result * @across

  @poster.width.ceil_div(@across)
}

pub fn Wall.piece_height(self) -> Int {
  // It fits between two margins of 10 mm, and one more pixel wouldn't.
  claim result >= 1
  claim result * (@paper.width - 200) <= @piece_width() * (@paper.height - 200)
  claim (result + 1) * (@paper.width - 200) > @piece_width() * (@paper.height - 200)

  @piece_width() * @paper.inner_height() / @paper.inner_width()
}

pub fn Wall.down(self) -> Int {
  claim result >= 1 and (result - 1) * @piece_height() < @poster.height <= result * @piece_height()

  @poster.height.ceil_div(@piece_height())
}

// Returns the sheets in reading order.
pub fn Wall.sheets(self) -> List<Sheet> {
  claim result.size == @down() * @across
  claim every sheet in result {
    1 <= sheet.row <= @down()
      and 1 <= sheet.column <= @across
      and sheet.piece.width == @piece_width()
      and sheet.piece.height == @piece_height()
      and sheet.piece.left == @poster.left + (sheet.column - 1) * @piece_width()
      and sheet.piece.top == @poster.top + (sheet.row - 1) * @piece_height()
  }

  List.filled_by(@down() * @across, at => @sheet(at / @across + 1, at % @across + 1))
}

fn Wall.sheet(self, row: Int, column: Int) -> Sheet {
  (width, height) = (@piece_width(), @piece_height())
  left = @poster.left + (column - 1) * width
  top = @poster.top + (row - 1) * height
  Sheet { row, column, piece: Rect { left, top, width, height } }
}

pub proof fn no_pixel_is_missing(wall: Wall, x: Int, y: Int) {
  require wall.poster.holds(x, y)
  claim any sheet in wall.sheets() { sheet.piece.holds(x, y) }

  spec row = (y - wall.poster.top) / wall.piece_height()
  spec column = (x - wall.poster.left) / wall.piece_width()
  spec at = row * wall.across + column
  prove 0 <= at < wall.sheets().size and at / wall.across == row and at % wall.across == column
  prove wall.sheets()[at].piece.holds(x, y)  // The prover finds this, but it's the point.
}

pub proof fn no_pixel_is_on_two_sheets(wall: Wall, one: Size, other: Size, x: Int, y: Int) {
  require one < wall.sheets().size, other < wall.sheets().size
  require wall.sheets()[one].piece.holds(x, y), wall.sheets()[other].piece.holds(x, y)
  claim one == other
}

// How long this many pixels are on paper, in millimeters ÷ `parts`. Halves round up.
pub fn Wall.printed_length(self, pixels: Size, parts: Size) -> Int {
  claim (2 * result - 1) * 10 * @piece_width()
    <= 2 * pixels * parts * (@paper.width - 200)
    < (2 * result + 1) * 10 * @piece_width()

  (2 * pixels * parts * @paper.inner_width() + millimeter * @piece_width())
    / (2 * millimeter * @piece_width())
}
