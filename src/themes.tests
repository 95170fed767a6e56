import ./charts { Chart }
import ./color_check { coloring_choices, firsts }
import ./layouts { Layout }
import ./pictures { Label, Outline, Patch, Picture }
import ./samples { picture_of, streaks_of }

// The light that a color gives off in red, green and blue, from 0 to 1.
fn light_of(color: Color) -> List<F64> {
  color.be_bytes()[1..].map(byte => {
    level = F64(byte) / 255.0
    if level <= 0.04045 { level / 12.92 } else { ((level + 0.055) / 1.055).pow(2.4) }
  })
}

fn mix(color: Color, red: F64, green: F64, blue: F64) -> F64 {
  light = light_of(color)
  red * light[0] + green * light[1] + blue * light[2]
}

fn luminance(color: Color) -> F64 { mix(color, 0.2126, 0.7152, 0.0722) }

// WCAG's contrast ratio.
fn contrast(one: Color, other: Color) -> F64 {
  (max(luminance(one), luminance(other)) + 0.05) / (min(luminance(one), luminance(other)) + 0.05)
}

expect contrast(0x000000, 0xffffff).to_fixed(2) == "21.00"
expect contrast(0xffffff, 0x767676).to_fixed(2) == "4.54"

fn lab_curve(share: F64) -> F64 {
  if share > 0.008856 { share.pow(1.0 / 3.0) } else { 7.787 * share + 16.0 / 116.0 }
}

fn lab(color: Color) -> List<F64> {
  x = lab_curve(mix(color, 0.4124, 0.3576, 0.1805) / 0.9505)
  y = lab_curve(luminance(color))
  z = lab_curve(mix(color, 0.0193, 0.1192, 0.9505) / 1.089)
  [116.0 * y - 16.0, 500.0 * (x - y), 200.0 * (y - z)]
}

// The distance in CIELAB. About 2 can just be seen, and 10 is plain at a glance.
fn difference(one: Color, other: Color) -> F64 {
  List.filled_by(3, axis => (lab(one)[axis] - lab(other)[axis]).powi(2)).sum().sqrt()
}

expect difference(0x000000, 0xffffff).to_fixed(0) == "100"

// Every ink that these colorings can put on a chart.
fn inks_with(colorings: [inks.Coloring]) -> List<Ink> {
  used = firsts.flat_map(first => {
    chart = Chart { layout: :square, first, last: first + 250 }
    inks.choose(chart, inks.primes_around(chart), colorings)
  })

  Ink.all.filter(ink => used.has(ink))
}

test "light has white paper, dark primes and pale tints for the rest" {
  expect Theme.light.background == 0xffffff
  for ink in Ink.all {
    brightness = luminance(Theme.light.ink_color(ink))
    expect if ink.means_prime { brightness < 0.2 } else { brightness > 0.5 }
  }
}

test "in light, the key's colors can be told from each other, the paper and the outlines" {
  key = inks_with(each(coloring_choices)).map(ink => Theme.light.ink_color(ink))
  for at, color in key {
    for other in key[..at] + [Theme.light.background] { expect difference(color, other) >= 12.0 }
    for marker in light_markers { expect difference(color, marker) >= 25.0 }
  }
}

test "in light, a prime has 3:1 against every other number that can appear with it" {
  used = inks_with(each(coloring_choices))
  for prime in used.filter(ink => ink.means_prime) {
    for other in used.filter(ink => not ink.means_prime) {
      expect contrast(Theme.light.ink_color(prime), Theme.light.ink_color(other)) >= 3.0
    }
  }
}

// Makes the test try posters that have numbers in their cells, and a ray in each marker's color.
fn each_poster_in(themes: [Theme]) -> List<Picture> {
  first = each(firsts)
  chart = Chart { layout: each(Layout.all), first, last: first + 250 }
  colorings = each(coloring_choices)
  top = light_markers.size
  expect streaks_of(chart, top, 3).size == top
  themes.map(theme => picture_of(chart, 50, top, colorings, theme: theme))
}

// The colors of whatever badges and cells a label touches, or else the paper's.
fn colors_under(label: Label, picture: Picture) -> List<Color> {
  Picture { chart, grid, theme, .. } = picture
  bounds = label.bounds()
  var colors =
    picture.patches.filter(patch => patch.rect.overlaps(bounds)).map(patch => patch.color)
  for at, ink in picture.inks {
    if grid.place(chart.cell_of(chart.first + at)).overlaps(bounds) {
      colors.push(theme.ink_color(ink))
    }
  }

  if colors.is_empty() { [theme.background] } else { colors }
}

test "in light, lettering has 4.5:1 against the paper, cell or badge that it's on" {
  picture = each_poster_in([:light])[0]
  expect picture.labels.size > picture.chart.count()
  for label in picture.labels {
    for under in colors_under(label, picture) { expect contrast(label.color, under) >= 4.5 }
  }
}

test "a theme changes nothing but the colors" {
  uncolored = each_poster_in(Theme.all).map(picture => Picture {
    ..picture,
    theme: :dark,
    outlines: picture.outlines.map(outline => Outline { ..outline, color: 0 }),
    patches: picture.patches.map(patch => Patch { ..patch, color: 0 }),
    labels: picture.labels.map(label => Label { ..label, color: 0 }),
  })

  expect uncolored[0] == uncolored[1]
}
