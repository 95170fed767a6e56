// Puts the ranking, and the size of a wall, into words.
import unicode
import ./charts { Chart }
import ./ranking { Streak }
import ./sieve { Primes }
import ./walls { Wall }

pub fn text(chart: Chart, primes: Primes, min_length: Int, streaks: [Streak]) -> Text {
  var found = 0
  for number in chart.first..=chart.last {
    if primes.has(number) { found += 1 }
  }

  summary = "{title(chart)}: {found.with_commas()} of {chart.count().with_commas()} prime.\n"
  candidates = "rays of at least {min_length.with_commas()} cells"
  if streaks.is_empty() { return "{summary}No {candidates} were ranked.\n" }
  "{summary}The richest {candidates}:\n\n{unicode.format_table(ranking_rows(streaks), [])}"
}

pub fn title(chart: Chart) -> Text {
  "{chart.first.with_commas()} to {chart.last.with_commas()} in a {chart.layout.title}"
}

// Returns the headings, and then a row for each streak.
pub fn ranking_rows(streaks: [Streak]) -> List<List<Text>> {
  var rows: List<List<Text>> = [
    ["#", "Formula", "n", "Direction", "Primes", "Richness", "Surprise"],
  ]
  for place, streak in streaks {
    ray = streak.ray
    rows.push([
      "{place + 1}",
      ray.formula.text(),
      "0 to {(ray.length - 1).with_commas()}",
      ray.direction.name,
      "{streak.primes.with_commas()} of {ray.length.with_commas()}",
      "{two_decimals(streak.richness)} × usual",
      two_decimals(streak.surprise),
    ])
  }

  rows
}

fn two_decimals(millionths: Int) -> Text { (F64(millionths) / F64(ranking.million)).to_fixed(2) }

pub fn wall_size(wall: Wall, cell_size: Int) -> Text {
  width = wall.printed_length(wall.poster.width, 1).with_commas()
  height = wall.printed_length(wall.poster.height, 1).with_commas()
  hundredths = wall.printed_length(cell_size, 100)
  cell = "{(hundredths / 100).with_commas()}.{(hundredths % 100).zero_pad(2)}"
  sheets = "{wall.across} across and {wall.down()} down on {wall.paper.name}"
  "{sheets}: {width} × {height} mm, with cells {cell} mm wide.\n"
}

pub fn leftovers(removed: Int) -> Text { "Removed {removed.with_noun("leftover sheet")}.\n" }
