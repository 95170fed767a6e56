// Lays out the wall chart: the cells, with a title above, and the key and the ranking below.
import ./charts { Chart }
import ./font
import ./geometry { Rect }
import ./grids { Grid }
import ./inks { Ink }
import ./markers
import ./pictures { Label, Patch, Picture }
import ./ranking { Streak }
import ./report
import ./themes { Theme }

// These are in dots of the font.
const line_height = 14
const column_gap = 14
const margin = 20

// The smallest cells that make the chart 1,000 pixels across, unless it has only a few numbers.
pub fn usual_cell_size(chart: Chart) -> Int { min(1000.ceil_div(chart.cells_across()), 120) }

pub fn compose(
  chart: Chart,
  take inks: List<Ink>,
  streaks: [Streak],
  cell_size: Int,
  theme: Theme,
) -> Picture {
  grid = Grid(chart.layout, cell_size)
  cells = grid.bounds(chart)
  var picture = Picture { chart, grid, inks, theme, frame: cells }

  // The lettering grows with the chart, so that it can be read when the whole is in view.
  scale = max(2, cells.width / 500)
  add_numbers(edit picture)
  markers.add(edit picture, cells, streaks, scale)
  add_title(edit picture, cells, scale)
  add_key(edit picture, cells, scale)
  if not streaks.is_empty() { add_ranking(edit picture, cells, streaks, scale) }
  picture.frame = picture.frame.grown(margin * scale)
  picture
}

// Writes each number in its cell, if the longest one fits.
fn add_numbers(edit picture: Picture) {
  chart = picture.chart
  scale = picture.grid.cell_width / max(font.width("{chart.last}") + 4, 3 * font.digit_height)
  if scale == 0 { return }

  for number in chart.first..=chart.last {
    color = picture.theme.number_color(picture.inks[number - chart.first])
    picture.add_label(
      Label.centered("{number}", picture.grid.place(chart.cell_of(number)), scale, color)
    )
  }
}

fn add_title(edit picture: Picture, cells: Rect, scale: Int) {
  line = Rect {
    ..cells,
    top: picture.frame.top - 2 * line_height * scale,
    height: line_height * scale,
  }

  title = report.title(picture.chart)
  picture.add_label(Label.centered(title, line, scale * 3 / 2, picture.theme.strong_text))
}

// Explains the inks that the chart uses, four to a line.
fn add_key(edit picture: Picture, cells: Rect, scale: Int) {
  used = Ink.all.filter(ink => picture.inks.has(ink))
  swatch = font.digit_height * scale
  indent = swatch + 4 * scale
  gap = column_gap * scale
  var top = picture.frame.bottom() + line_height * scale
  for line in used.chunks(4) {
    widths = line.map(ink => indent + font.width(ink.meaning) * scale)
    for at, left in centered_columns(widths, gap, cells) {
      ink = line[at]
      picture.add_patch(Patch {
        rect: Rect { left, top, width: swatch, height: swatch },
        color: picture.theme.ink_color(ink),
      })

      picture.add_label(Label {
        text: ink.meaning,
        left: left + indent,
        top,
        scale,
        color: picture.theme.soft_text,
      })
    }

    top += line_height * scale
  }
}

// Adds the same table that the command prints.
fn add_ranking(edit picture: Picture, cells: Rect, streaks: [Streak], scale: Int) {
  rows = report.ranking_rows(streaks)
  var widths = List.filled(rows[0].size, 0)
  for row in rows {
    for column, text in row {
      widths[column] = max(widths[column], font.width(text) * scale)
    }
  }

  lefts = centered_columns(widths, column_gap * scale, cells)
  var top = picture.frame.bottom() + line_height * scale
  for at, row in rows {
    color = if at == 0 { picture.theme.soft_text } else { picture.theme.marker_color(at - 1) }
    for column, text in row {
      picture.add_label(Label { text, left: lefts[column], top, scale, color })
    }

    top += line_height * scale
  }
}

// Returns the left edges of columns that are centered, as a group, under a rectangle.
fn centered_columns(widths: [Int], gap: Int, under: Rect) -> List<Int> {
  left = under.left + (under.width - widths.sum() - gap * (widths.size - 1)) / 2
  List.filled_by(widths.size, column => left + widths[..column].sum() + gap * column)
}
