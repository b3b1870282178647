// A rectangle round a fan of spray. It's in whole numbers, so that what lies outside it can be
// ruled out by exact sums. Lengths are in centimeters.
import ./land { GridLine, Square, cell_size }

// A heading is a step of about this length.
const unit = 1000

type Step = Int where -unit <= it <= unit
pub type Place = Int where -50_000 <= it <= 50_000
pub type HalfSize = Int where 0 <= it <= 400
pub type Shift = Int where -3000 <= it <= 3000
pub type Extent = Int where -2_000_000_000_000 <= it <= 2_000_000_000_000

// A step across the map, of any length.
pub data Direction { east: Step, south: Step }

// The rectangle goes `depth` ahead of its middle and behind it, and `width` to each side.
pub data Envelope { x: Place, y: Place, heading: Direction, depth: HalfSize, width: HalfSize }
  where heading.east != 0 or heading.south != 0

pub fn heading_of(east: F64, south: F64) -> Direction {
  claim result.east != 0 or result.south != 0

  // No pose is without a heading, but its type doesn't say so.
  heading = Direction { east: step_of(east), south: step_of(south) }
  if heading.east == 0 and heading.south == 0 {
    Direction { east: unit, south: 0 }
  } else {
    heading
  }
}

fn step_of(share: F64) -> Step { (share * F64(unit)).round().to_int_clamped(-unit, unit) }

// Whether the middle of a square is inside, once the rectangle has been shifted.
pub fn Envelope.holds(self, square: Square, east: Shift, south: Shift) -> Bool {
  x = square.column * cell_size + cell_size / 2 - @x - east
  y = square.row * cell_size + cell_size / 2 - @y - south
  (x * @heading.east + y * @heading.south).abs() <= @depth * unit
    and (x * @heading.south - y * @heading.east).abs() <= @width * unit
}

// The squares of a row that are inside, from `from` to just short of `to`.
pub fn Envelope.columns_inside(
  self,
  row: GridLine,
  from: GridLine,
  to: GridLine,
  east: Shift,
  south: Shift,
) -> (GridLine, GridLine) {
  claim every column in result.0..result.1 {
    from <= column < to and @holds(Square { column, row }, east, south)
  }

  var first = from, end = to
  while first < end and not @holds(Square { column: first, row }, east, south) { first += 1 }

  while first < end and not @holds(Square { column: end - 1, row }, east, south) { end -= 1 }

  (first, end)
}

// How far in a direction the top left corner of a square that's inside can be, times the length of
// that direction's step.
pub fn Envelope.extent(self, toward: Direction) -> Extent {
  claim never panics

  Direction { east, south } = @heading
  ahead = toward.east * east + toward.south * south
  aside = toward.east * south - toward.south * east
  (@x - cell_size / 2) * toward.east
    + (@y - cell_size / 2) * toward.south
    + (ahead.abs() * @depth + aside.abs() * @width) * unit / (east * east + south * south)
}

pub proof fn Envelope.stays_within_extent(
  self,
  toward: Direction,
  square: Square,
  east: Shift,
  south: Shift,
) {
  require @holds(square, east, south)
  claim cell_size * (square.column * toward.east + square.row * toward.south)
    <= @extent(toward) + east * toward.east + south * toward.south

  // The way to the square's middle is split into a part ahead and a part aside.
  x = square.column * cell_size + cell_size / 2 - @x - east
  y = square.row * cell_size + cell_size / 2 - @y - south
  (e, s) = (@heading.east, @heading.south)
  (ahead, aside) = (toward.east * e + toward.south * s, toward.east * s - toward.south * e)
  prove (x * toward.east + y * toward.south) * (e * e + s * s)
    == ahead * (x * e + y * s) + aside * (x * s - y * e)
  product_is_within(ahead, x * e + y * s, @depth * unit)
  product_is_within(aside, x * s - y * e, @width * unit)
  prove x * toward.east + y * toward.south
    <= (ahead.abs() * @depth + aside.abs() * @width) * unit / (e * e + s * s)
}

proof fn product_is_within(factor: Int, other: Int, limit: Int) {
  require other.abs() <= limit
  claim factor * other <= factor.abs() * limit
}
