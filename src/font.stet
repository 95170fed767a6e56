// A small font of dots, with just the characters that a chart uses.

pub const digit_height = 7
pub const height = 9
const glyph_width = 5
const advance = glyph_width + 1

// The sheet is in bands. Each has a line that names its characters, and then their dots.
const sheet: Str = embed "font.txt"
const glyphs: Map<Char, List<Text>> = read_glyphs(sheet.lines())

fn read_glyphs(lines: [Str]) -> Map<Char, List<Text>> {
  var found = Map<Char, List<Text>>()
  found[' '] = []
  for band in lines.chunks(1 + height) {
    for left, character in band[0].char_list() {
      if character == ' ' { continue }
      found[character] = band[1..].map(line => copy line[left..left + glyph_width])
    }
  }

  found
}

// The width of a line of text, in dots.
pub fn width(text: Str) -> Int { advance * text.char_count() - 1 }

// Calls `visit` with the x and y of each dot in a line of text.
pub fn each_dot(text: Str, visit: fn(Int, Int)) {
  for position, character in text.char_list() {
    rows = glyphs.get(character) else panic("the font has every character that a chart uses")
    for y, row in rows {
      for x, dot in row.bytes {
        if dot == '#' { visit(position * advance + x, y) }
      }
    }
  }
}

test "a minus after a space is five dots in a row" {
  var dots = List<(Int, Int)>()
  each_dot(" -", (x, y) => dots.push((x, y)))
  expect dots == [(6, 3), (7, 3), (8, 3), (9, 3), (10, 3)]
}

test "no two characters look the same" { expect Set.of(glyphs.values()).size == glyphs.size }
