// A picture that's laid out, and ready to be written in any format.
import ./charts { Chart }
import ./font
import ./geometry { Rect }
import ./grids { Grid }
import ./inks { Color, Ink }

pub const background: Color = 0x070a14

pub data Patch { rect: Rect, color: Color }

// A line of text, in which each dot of the font is `scale` pixels wide.
pub data Label { text: Text, left: Int, top: Int, scale: Int, color: Color }

pub fn Label.centered(text: Str, within: Rect, scale: Int, color: Color) -> Label {
  left = within.left + (within.width - scale * font.width(text)) / 2
  top = within.top + (within.height - scale * font.digit_height) / 2
  Label { text, left, top, scale, color }
}

pub fn Label.bounds(self) -> Rect {
  Rect { left: @left, top: @top, width: @scale * font.width(@text), height: @scale * font.height }
}

// `inks` has one for each of the chart's numbers, and `frame` is the edge of the paper.
pub data Picture {
  chart: Chart,
  grid: Grid,
  inks: List<Ink>,
  frame: Rect,
  patches: List<Patch> = [],
  labels: List<Label> = [],
}

// The frame grows to hold whatever is added.
pub fn Picture.add_patch(edit self, patch: Patch) {
  @frame = @frame.union(patch.rect)
  @patches.push(patch)
}

pub fn Picture.add_label(edit self, take label: Label) {
  @frame = @frame.union(label.bounds())
  @labels.push(label)
}

// Calls `visit` with the rectangle of each cell that has this ink.
pub fn Picture.each_cell<E>(self, ink: Ink, visit: fn(Rect) fails E) {
  for index, chosen in @inks {
    if chosen == ink { visit(@grid.place(@chart.layout.cell_of(index))) }
  }
}
