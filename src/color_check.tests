// Reads a drawing as a pupil would, by looking up each cell's color in the key.
import ./by_hand
import ./charts { Chart }
import ./inks { Color, Coloring, Ink }
import ./layouts { Layout }
import ./pictures { Picture }
import ./samples { picture_of }
import ./themes { Theme }

pub data Sample { picture: Picture, colorings: List<Coloring> }

// The second range has 110,880, with its 144 divisors.
pub const firsts: List<Int> = [0, 110_700]

pub const coloring_choices: List<List<Coloring>> = [
  [:primes],
  [:twins],
  [:divisors],
  [:primes, :twins],
  [:divisors, :twins],
  [:divisors, :primes],
]

// Makes the test try each layout, coloring and theme, with bricks and hexagons of odd and even
// widths.
pub fn each_sample() -> Sample {
  first = each(firsts)
  chart = Chart { layout: each(Layout.all), first, last: first + 250 }
  colorings = each(coloring_choices)
  picture = picture_of(chart, each(1, 2, 5, 6, 7, 24), 0, colorings, theme: each(Theme.all))
  Sample { picture, colorings }
}

// What the key should say of a number.
pub fn meaning_of(number: Int, colorings: [Coloring]) -> Text {
  if by_hand.is_prime(number) {
    if not colorings.has(:twins) { return "prime" }
    if by_hand.is_prime(number - 2) or by_hand.is_prime(number + 2) { return "twin prime" }
    return if colorings.size == 1 { "prime with no twin" } else { "prime" }
  }

  if not colorings.has(:divisors) { return "not prime" }
  if number < 2 { return "0 or 1" }
  count = by_hand.count_divisors(number)
  most = [4, 8, 16, 32, 64, 128].first_where(most => count <= most) else return "129+ divisors"
  "{most / 2 + 1}-{most} divisors"
}

pub fn key_color(number: Int, colorings: [Coloring], theme: Theme) -> Color {
  meaning = meaning_of(number, colorings)
  theme.ink_color(Ink.all.filter(ink => ink.meaning == meaning)[0])
}

// Looks in the corners of the part of each cell that has straight sides, and at the key's swatches.
pub fn expect_true_colors(sample: Sample, color_at: fn(Int, Int) -> Color) {
  Picture { chart, grid, labels, .. } = sample.picture
  for number in chart.first..=chart.last {
    meaning = meaning_of(number, sample.colorings)
    entry = labels.first_where(label => label.text == meaning) else panic("it's not in the key")
    swatch = color_at(entry.left - 6 * entry.scale, entry.top)
    cell = grid.place(chart.cell_of(number))
    for x in [cell.left, cell.right() - 1] {
      for y in [cell.top + grid.tip, cell.bottom() - grid.tip - 1] {
        expect color_at(x, y) == swatch
      }
    }
  }
}

type CellSize = Int where 1 <= it <= 5

// A small chart with any number of outlines, which soon cross each other's rays. Its cells are
// under five pixels wide, or just at that limit.
pub data MarkedChart {
  layout: Layout,
  first: u16,
  more: u8,
  top: u8,
  cell_size: CellSize,
  colorings: List<Coloring>,
  theme: Theme,
}

fn MarkedChart.chart(self) -> Chart {
  Chart { layout: @layout, first: @first, last: Int(@first) + @more }
}

pub fn MarkedChart.picture(self) -> Picture {
  picture_of(@chart(), @cell_size, @top, @colorings, theme: @theme)
}

// The key's color for each pixel that no outline may hide: those of the primes, and with cells
// under five pixels wide, those of the ranked rays.
pub fn MarkedChart.clear_pixels(self) -> Map<(Int, Int), Color> {
  chart = @chart()
  grid = @picture().grid
  on_rays = Set.of(samples.ray_numbers(chart, @top, 3))
  var pixels = Map<(Int, Int), Color>()
  for number in chart.first..=chart.last {
    if not by_hand.is_prime(number) and not (@cell_size < 5 and on_rays.has(number)) { continue }

    color = key_color(number, Set.of(@colorings).keys(), @theme)
    cell = grid.place(chart.cell_of(number))
    for y in cell.top..cell.bottom() {
      for x in cell.left..cell.right() { pixels[(x, y)] = color }
    }
  }

  pixels
}

test "no two inks look the same, and none looks like the paper" {
  theme = each(Theme.all)
  expect Set.of(Ink.all.map(ink => theme.ink_color(ink)) + [theme.background]).size
    == Ink.all.size + 1
}

test "the samples use every ink" {
  var meanings = Set<Text>()
  for first in firsts {
    for colorings in coloring_choices {
      for number in first..=first + 250 { meanings.add(meaning_of(number, colorings)) }
    }
  }

  expect meanings == Set.of(Ink.all.map(ink => copy ink.meaning))
}
