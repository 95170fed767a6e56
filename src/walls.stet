// Cuts a poster into pieces, one for each sheet of paper.
import ./geometry { Rect }

// Lengths on paper are in tenths of a millimeter, which keeps them whole.
pub const millimeter = 10
pub const margin = 10 * millimeter

// A sheet's name has two digits for its row.
pub const most_rows = 99

pub table Paper | width: Int | height: Int {
  a4            | 2100       | 2970
  a3            | 2970       | 4200
  a0            | 8410       | 11890
  letter        | 2159       | 2794
}

pub fn Paper.inner_width(self) -> Int { @width - 2 * margin }
pub fn Paper.inner_height(self) -> Int { @height - 2 * margin }

pub type Across = Int where 1 <= it <= 20

// `poster` is the poster's frame, in pixels.
pub data Wall { paper: Paper, across: Across, poster: Rect }
  where poster.width >= 1 and poster.height >= 1

// Rows and columns count from 1. `piece` is in the poster's pixels, and may reach past its edge.
pub data Sheet { row: Int, column: Int, piece: Rect }

// Puts the row and the column before the name's last dot, as in wall-r01-c02.svg.
pub fn Sheet.file_name(self, poster_name: Str) -> Text {
  (stem, some(ending)) = poster_name.cut_last('.') else panic("a name with no ending was refused")
  "{stem}-r{@row.zero_pad(2)}-c{@column.zero_pad(2)}.{ending}"
}

pub fn Wall.piece_width(self) -> Int { @poster.width.ceil_div(@across) }

pub fn Wall.piece_height(self) -> Int {
  @piece_width() * @paper.inner_height() / @paper.inner_width()
}

pub fn Wall.down(self) -> Int { @poster.height.ceil_div(@piece_height()) }

// Returns the sheets in reading order.
pub fn Wall.sheets(self) -> List<Sheet> {
  List.filled_by(@down() * @across, at => @sheet(at / @across + 1, at % @across + 1))
}

fn Wall.sheet(self, row: Int, column: Int) -> Sheet {
  (width, height) = (@piece_width(), @piece_height())
  left = @poster.left + (column - 1) * width
  top = @poster.top + (row - 1) * height
  Sheet { row, column, piece: Rect { left, top, width, height } }
}

// How long this many pixels are on paper, in millimeters ÷ `parts`. Halves round up.
pub fn Wall.printed_length(self, pixels: Size, parts: Size) -> Int {
  (2 * pixels * parts * @paper.inner_width() + millimeter * @piece_width())
    / (2 * millimeter * @piece_width())
}
