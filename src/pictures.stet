// A picture that's laid out, and ready to be written in any format.
import ./charts { Chart }
import ./geometry { Rect }
import ./grids { Grid }
import ./inks { Color, Ink }

pub const background: Color = 0x070a14

// `inks` has one for each of the chart's numbers, and `frame` is the edge of the paper.
pub data Picture { chart: Chart, grid: Grid, inks: List<Ink>, frame: Rect }

// Calls `visit` with the rectangle of each cell that has this ink.
pub fn Picture.each_cell<E>(self, ink: Ink, visit: fn(Rect) fails E) {
  for index, chosen in @inks {
    if chosen == ink { visit(@grid.place(@chart.layout.cell_of(index))) }
  }
}
