// Lays out the wall chart.
import ./charts { Chart }
import ./grids { Grid }
import ./inks { Ink }
import ./pictures { Picture }

const margin = 32

// A cell size that makes the chart up to 1,200 pixels across, or else one pixel for each number.
pub fn usual_cell_size(chart: Chart) -> Int { (1200 / chart.cells_across()).clamp(1, 120) }

pub fn compose(chart: Chart, take inks: List<Ink>, cell_size: Int) -> Picture {
  grid = Grid(chart.layout, cell_size)
  Picture { chart, grid, inks, frame: grid.bounds(chart).grown(margin) }
}
