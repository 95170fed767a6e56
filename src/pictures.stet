// A picture that's laid out, and ready to be written in any format.
import ./charts { Chart }
import ./font
import ./geometry { Point, Rect }
import ./grids { Grid }
import ./inks { Color, Ink }
import ./layouts { Cell }
import ./rays { Ray }
import ./themes { Theme }

pub data Patch { rect: Rect, color: Color }

// A line of text, in which each dot of the font is `scale` pixels wide.
pub data Label { text: Text, left: Int, top: Int, scale: Int, color: Color }

pub fn Label.centered(text: Str, within: Rect, scale: Int, color: Color) -> Label {
  left = within.left + (within.width - scale * font.width(text)) / 2
  top = within.top + (within.height - scale * font.digit_height) / 2
  Label { text, left, top, scale, color }
}

pub fn Label.bounds(self) -> Rect {
  Rect { left: @left, top: @top, width: @scale * font.width(@text), height: @scale * font.height }
}

// A viewer's font may reach a little further than our own.
pub fn Label.may_show_in(self, window: Rect) -> Bool {
  @bounds().grown(2 * @scale).overlaps(window)
}

// A band around the line between two points, with round ends. It begins `radius` from that line.
pub data Outline { from: Point, to: Point, radius: F64, thickness: F64, color: Color }

// A plain line is an outline with nothing inside it.
pub fn Outline.line(from: Point, to: Point, width: F64, color: Color) -> Outline {
  Outline { from, to, radius: 0.0, thickness: width / 2.0, color }
}

pub fn Outline.outer_radius(self) -> F64 { @radius + @thickness }

pub fn Outline.bounds(self) -> Rect {
  ends = Rect.square_around(@from, 1).union(Rect.square_around(@to, 1))
  ends.grown(geometry.pixel_of(@outer_radius()) + 1)
}

// How far a point is from the line down the outline's middle.
pub fn Outline.distance_to(self, point: Point) -> F64 {
  line = @to - @from
  heading = line.normalize_or_zero()
  along = (point - @from).dot(heading).clamp(0.0, line.length())
  (point - @from - heading.scale(along)).length()
}

// A long diagonal comes nowhere near most of its bounds, so this also goes by distance.
pub fn Outline.may_show_in(self, window: Rect) -> Bool {
  half_diagonal = F64(window.width).hypot(F64(window.height)) / 2.0
  @bounds().overlaps(window) and @distance_to(window.center()) <= half_diagonal + @outer_radius()
}

// `inks` has one for each of the chart's numbers, and `frame` is the edge of the paper. Outlines
// pass behind every cell of the `raised_rays`.
pub data Picture {
  chart: Chart,
  grid: Grid,
  inks: List<Ink>,
  theme: Theme,
  frame: Rect,
  outlines: List<Outline> = [],
  raised_rays: List<Ray> = [],
  patches: List<Patch> = [],
  labels: List<Label> = [],
}

// The frame grows to hold whatever is added.
pub fn Picture.add_patch(edit self, patch: Patch) {
  @frame = @frame.union(patch.rect)
  @patches.push(patch)
}

pub fn Picture.add_outline(edit self, outline: Outline) {
  @frame = @frame.union(outline.bounds())
  @outlines.push(outline)
}

pub fn Picture.add_label(edit self, take label: Label) {
  @frame = @frame.union(label.bounds())
  @labels.push(label)
}

// All of the chart's cells that have an ink, or just those on the raised rays.
pub type Cells = all | raised

// `paper` is the background, and covers the whole frame.
pub type Layer = paper | cells(Cells, Ink) | outlines | patches | labels

// The order of drawing, in every format, from the bottom up. Primes go over the outlines however
// large they are, since there's no limit to how many outlines may cross one. The raised rays' other
// cells are drawn twice, and the second time over the outlines.
pub fn layers() -> List<Layer> {
  claim result.has(:outlines) and every ink: Ink { result.has(:cells(:all, ink)) }
  claim every at, layer in result {
    if layer is :cells(:all, ink) {
      result[..at].has(:outlines) == ink.means_prime
        and result[at..].has(:outlines) != ink.means_prime
    }
  }

  primes = Ink.all.filter(ink => ink.means_prime)
  others = Ink.all.filter(ink => not ink.means_prime)
  [Layer.paper]
    + others.map(ink => Layer.cells(:all, ink))
    + [Layer.outlines]
    + others.map(ink => Layer.cells(:raised, ink))
    + primes.map(ink => Layer.cells(:all, ink))
    + [Layer.patches, Layer.labels]
}

// Calls `visit` with the rectangle of each of a layer's cells that overlaps a window.
pub fn Picture.each_cell_in<E>(
  self,
  window: Rect,
  cells: Cells,
  ink: Ink,
  visit: fn(Rect) fails E,
) {
  match cells {
    :raised => @each_raised_cell(window, ink, visit)

    // A window that has every cell needs no search. Going by number is quicker, and it's the order
    // in which a whole poster's SVG lists its cells.
    :all if window == @frame => @each_cell_by_number(ink, visit)
    :all => @each_cell_by_row(window, ink, visit)
  }
}

fn Picture.each_cell_by_number<E>(self, ink: Ink, visit: fn(Rect) fails E) {
  for index, chosen in @inks {
    if chosen == ink { visit(@grid.place(@chart.layout.cell_of(index))) }
  }
}

// This takes a time that depends on the window's size, and not on the chart's.
fn Picture.each_cell_by_row<E>(self, window: Rect, ink: Ink, visit: fn(Rect) fails E) {
  reach = @chart.outer_ring()  // No cell is further than this from the first, in x or in y.
  (lowest, highest) = @grid.rows_in(window)
  for y in max(lowest, -reach)..=min(highest, reach) {
    (leftmost, rightmost) = @grid.columns_in(window, y)
    for x in max(leftmost, -reach)..=min(rightmost, reach) {
      number = @chart.number_at(Cell { x, y }) else continue
      if @inks[number - @chart.first] == ink { visit(@grid.place(Cell { x, y })) }
    }
  }
}

// Where rays cross, a cell is visited for each.
fn Picture.each_raised_cell<E>(self, window: Rect, ink: Ink, visit: fn(Rect) fails E) {
  for ray in @raised_rays {
    bounds = @grid.place(ray.origin).union(@grid.place(ray.cell(ray.length - 1)))
    if not bounds.overlaps(window) { continue }

    for n in 0..ray.length {
      cell = @grid.place(ray.cell(n))
      if not cell.overlaps(window) { continue }

      number = @chart.number_at(ray.cell(n)) else panic("a ray stays on its chart")
      if @inks[number - @chart.first] == ink { visit(cell) }
    }
  }
}
