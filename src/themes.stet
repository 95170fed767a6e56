// Chooses the poster's colors, for a dark background or for white paper.
import ./inks { Color, Ink }

pub table Theme | background: Color | strong_text: Color | soft_text: Color {
  dark          | 0x070a14          | 0xf1f3fa           | 0xaab4d0
  light         | 0xffffff          | 0x14141e           | 0x444c60
}

pub fn Theme.ink_color(self, ink: Ink) -> Color {
  match self {
    :dark => ink.on_dark
    :light => ink.on_light
  }
}

// The color of the number that's written in a cell with this ink.
pub table Theme.number_color(self, ink: Ink) -> Color {
  _      | :twin or :prime => @background
  :light | :lone_prime     => @background
  _      | :not_prime      => @soft_text
  _      | _               => @strong_text
}

const dark_markers: List<Color> = [
  0xff5c7a, 0x4ade80, 0x5aa9ff, 0xff9f43, 0xd98bff, 0x2dd4bf, 0xc8e64a,
]

// The ranking is written in these, so they can't be much paler.
const light_markers: List<Color> = [
  0xd6204b, 0x14853a, 0x0a78be, 0xb85c00, 0xbe32b4, 0x008278, 0x707a00,
]

// The color of the ray at this place in the ranking, counting from 0.
pub fn Theme.marker_color(self, place: Size) -> Color {
  colors = match self {
    :dark => dark_markers
    :light => light_markers
  }

  colors[place % colors.size]
}
