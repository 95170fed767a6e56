// The three ways to wind numbers into cells. An index counts cells along the winding, from 0.

// The first cell is (0, 0), and y runs up. On the hexagonal grid each row sits half a cell to the
// right of the one below, so its y axis leans.
pub data Cell { x: Int, y: Int }

// A step from a cell to one that touches it.
pub data Direction { name: Text, x: Int, y: Int }

pub fn Cell.moved(self, direction: Direction, steps: Int) -> Cell {
  Cell { x: @x + steps * direction.x, y: @y + steps * direction.y }
}

const square_directions: List<Direction> = [
  Direction { name: "right", x: 1, y: 0 },
  Direction { name: "up-right", x: 1, y: 1 },
  Direction { name: "up", x: 0, y: 1 },
  Direction { name: "up-left", x: -1, y: 1 },
  Direction { name: "left", x: -1, y: 0 },
  Direction { name: "down-left", x: -1, y: -1 },
  Direction { name: "down", x: 0, y: -1 },
  Direction { name: "down-right", x: 1, y: -1 },
]

const hex_directions: List<Direction> = [
  Direction { name: "right", x: 1, y: 0 },
  Direction { name: "up-right", x: 0, y: 1 },
  Direction { name: "up-left", x: -1, y: 1 },
  Direction { name: "left", x: -1, y: 0 },
  Direction { name: "down-left", x: 0, y: -1 },
  Direction { name: "down-right", x: 1, y: -1 },
]

// A ring is one turn of a spiral, or one row of the triangle. Each holds `ring_growth` more cells
// than the last.
pub table Layout | title: Str         | ring_growth: Int {
  square         | "square spiral"    | 8
  hex            | "hexagonal spiral" | 6
  triangle       | "triangle"         | 2
}

pub fn Layout.directions(self) -> List<Direction> {
  match self {
    :square | :triangle => square_directions
    :hex => hex_directions
  }
}

// Returns the ring that holds an index. The first cell is ring 0 by itself.
pub fn Layout.ring_of(self, index: Int) -> Int {
  require index >= 0
  claim result >= 0 and @ring_start(result) <= index < @ring_start(result + 1)

  match self {
    :square => (index.isqrt() + 1) / 2
    :hex => {
      ring = (index / 3).isqrt()
      if index.ceil_div(3) > ring * (ring + 1) { ring + 1 } else { ring }
    }
    :triangle => index.isqrt()
  }
}

// Returns the first index in a ring.
pub fn Layout.ring_start(self, ring: Int) -> Int {
  require ring >= 0

  if ring == 0 { return 0 }
  match self {
    :square => 4 * ring * (ring - 1) + 1
    :hex => 3 * ring * (ring - 1) + 1
    :triangle => ring * ring
  }
}

pub fn Layout.cell_of(self, index: Int) -> Cell {
  require index >= 0
  claim @index_at(result) == index
  claim @exact_index(result.x, result.y) == index

  ring = @ring_of(index)
  match self {
    :square => square_cell(ring, index - 4 * ring * ring)
    :hex => hex_cell(ring, index - 3 * ring * ring)
    :triangle => Cell { x: index - ring * ring - ring, y: -ring }
  }
}

// Returns none for a cell that's beside or above the triangle. The spirals reach every cell.
pub fn Layout.index_at(self, cell: Cell) -> Int? {
  claim result == @exact_index(cell.x, cell.y)

  Cell { x, y } = cell
  ring = @ring_at(cell)
  match self {
    :square => 4 * ring * ring + square_offset(ring, cell)
    :hex => 3 * ring * ring + hex_offset(ring, cell)
    :triangle => if x.abs() <= -y { ring * ring + ring + x } else { none }
  }
}

// How many steps a cell is from the first one.
pub spec fn Layout.exact_ring(self, x: Int, y: Int) -> Int {
  match self {
    :square => max(x.abs(), y.abs())
    :hex => (x.abs() + y.abs() + (x + y).abs()) / 2
    :triangle => -y
  }
}

// A cell's index, however far out it is. Each ring ends on a corner, and this counts back from
// there.
pub spec fn Layout.exact_index(self, x: Int, y: Int) -> Int? {
  ring = @exact_ring(x, y)
  if self == :triangle and x.abs() > ring { return none }
  @ring_end(ring) - @steps_left(ring, x, y)
}

// The last index in a ring.
pub spec fn Layout.ring_end(self, ring: Int) -> Int {
  match self {
    :square => 4 * ring * (ring + 1)
    :hex => 3 * ring * (ring + 1)
    :triangle => ring * (ring + 2)
  }
}

spec fn Layout.steps_left(self, ring: Int, x: Int, y: Int) -> Int {
  match self {
    :square if y == -ring or x == -ring => 2 * ring - x + y
    :square => 6 * ring + x - y
    :hex if x == ring => -y
    :hex if y == -ring or x + y == -ring => 2 * ring - x
    :hex if x == -ring => 3 * ring + y
    :hex => 5 * ring + x
    :triangle => ring - x
  }
}

// With the claim on `cell_of`, this says that every index has exactly one cell.
pub proof fn no_index_has_two_cells(layout: Layout, one: Cell, other: Cell) {
  claim if layout.exact_index(one.x, one.y) is some(index)
      and layout.exact_index(other.x, other.y) == index {
    one == other
  }

  index_is_in_its_ring(layout, one.x, one.y)
  index_is_in_its_ring(layout, other.x, other.y)
  prove if layout.exact_index(one.x, one.y) is some(index)
      and layout.exact_index(other.x, other.y) == index {
    layout.exact_ring(one.x, one.y) == layout.exact_ring(other.x, other.y)
  }
}

pub proof fn index_is_in_its_ring(layout: Layout, x: Int, y: Int) {
  claim if layout.exact_index(x, y) is some(index) {
    ring = layout.exact_ring(x, y)
    0 <= ring <= index <= layout.ring_end(ring) and (ring == 0 or index > layout.ring_end(ring - 1))
  }
}

fn Layout.ring_at(self, cell: Cell) -> Int {
  Cell { x, y } = cell
  match self {
    :square => max(x.abs(), y.abs())
    :hex => max(max(x.abs(), y.abs()), (x + y).abs())
    :triangle => -y
  }
}

// A spiral's offsets count from the corner that's halfway around the ring. Both spirals run
// counterclockwise, and these functions take the sides in that order.
fn square_cell(ring: Int, offset: Int) -> Cell {
  if offset <= -2 * ring { return Cell { x: ring, y: offset + 3 * ring } }
  if offset <= 0 { return Cell { x: -ring - offset, y: ring } }
  if offset <= 2 * ring { return Cell { x: -ring, y: ring - offset } }
  Cell { x: offset - 3 * ring, y: -ring }
}

fn square_offset(ring: Int, cell: Cell) -> Int {
  Cell { x, y } = cell
  if x == ring and y > -ring { return y - 3 * ring }
  if y == ring { return -ring - x }
  if x == -ring { return ring - y }
  3 * ring + x
}

fn hex_cell(ring: Int, offset: Int) -> Cell {
  if offset <= -2 * ring { return Cell { x: -2 * ring - offset, y: 3 * ring + offset } }
  if offset <= -ring { return Cell { x: -2 * ring - offset, y: ring } }
  if offset <= 0 { return Cell { x: -ring, y: -offset } }
  if offset <= ring { return Cell { x: offset - ring, y: -offset } }
  if offset <= 2 * ring { return Cell { x: offset - ring, y: -ring } }
  Cell { x: ring, y: offset - 3 * ring }
}

fn hex_offset(ring: Int, cell: Cell) -> Int {
  Cell { x, y } = cell
  if (x + y == ring and y > 0) or y == ring { return -2 * ring - x }
  if x == -ring or x + y == -ring { return -y }
  if y == -ring { return ring + x }
  3 * ring + y
}
