// Places in a picture, in pixels, with y running down.
import vectors

pub type Point = vectors.Vec2<F64>
pub data Rect { left: Int, top: Int, width: Int, height: Int }

pub fn Rect.right(self) -> Int { @left + @width }
pub fn Rect.bottom(self) -> Int { @top + @height }

pub spec fn Rect.holds(self, x: Int, y: Int) -> Bool {
  @left <= x < @left + @width and @top <= y < @top + @height
}

pub fn Rect.grown(self, margin: Int) -> Rect {
  Rect {
    left: @left - margin,
    top: @top - margin,
    width: @width + 2 * margin,
    height: @height + 2 * margin,
  }
}

// The smallest rectangle that holds both.
pub fn Rect.union(self, other: Rect) -> Rect {
  left = min(@left, other.left)
  top = min(@top, other.top)
  Rect {
    left,
    top,
    width: max(@right(), other.right()) - left,
    height: max(@bottom(), other.bottom()) - top,
  }
}

// Returns the two as one rectangle, if they share a whole side.
pub fn Rect.joined_with(self, other: Rect) -> Rect? {
  both = @union(other)
  in_a_row = both.height == @height == other.height and both.width == @width + other.width
  in_a_column = both.width == @width == other.width and both.height == @height + other.height
  if in_a_row or in_a_column { both } else { none }
}

pub fn Rect.overlaps(self, other: Rect) -> Bool {
  @left < other.right()
    and other.left < @right()
    and @top < other.bottom()
    and other.top < @bottom()
}

pub fn Rect.center(self) -> Point {
  vectors.vec2(F64(@left) + F64(@width) / 2.0, F64(@top) + F64(@height) / 2.0)
}

pub fn Rect.square_around(center: Point, size: Int) -> Rect {
  Rect {
    left: pixel_of(center.x) - size / 2,
    top: pixel_of(center.y) - size / 2,
    width: size,
    height: size,
  }
}

pub fn pixel_of(position: F64) -> Int {
  position.floor().to_int() else panic("a picture's size is limited")
}
