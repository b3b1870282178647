// The map is cut into square cells, and each cell belongs to exactly one zone.
import json { Json }
import ./geometry { Point, distance_to_segment, map_height, map_width }

pub const cell_size = 50
pub const columns = map_width / cell_size
pub const rows = map_height / cell_size
pub const cell_count = columns * rows

// This is half of a cell's diagonal, rounded up.
const cell_reach = 36

// Cells are numbered along each row, from the top left.
pub type Cell = Int where 0 <= it < cell_count

// A column or a row of the grid, which goes on past the map's edges.
pub type GridLine = Int where -1000 <= it <= 1000

// A square of that grid. Those on the map are its cells.
pub data Square { column: GridLine, row: GridLine }

pub fn Square.is_on_map(self) -> Bool { 0 <= @column < columns and 0 <= @row < rows }

pub fn Square.nearest_cell(self) -> Cell {
  @row.clamp(0, rows - 1) * columns + @column.clamp(0, columns - 1)
}

// All the squares from one corner to the opposite one, with both of those.
pub data Block { west: GridLine, east: GridLine, north: GridLine, south: GridLine }

pub spec fn Block.has(self, square: Square) -> Bool {
  @west <= square.column <= @east and @north <= square.row <= @south
}

pub fn Block.joined(self, other: Block) -> Block {
  Block {
    west: min(@west, other.west),
    east: max(@east, other.east),
    north: min(@north, other.north),
    south: max(@south, other.south),
  }
}

pub type Zone = field | buffer | outside

pub const narrowest_strip = 50
pub const widest_strip = 1500

pub type StripWidth = Int where narrowest_strip <= it <= widest_strip

// A buffer strip is all the ground within half its width of the line between its ends.
pub data Strip { from: Point, to: Point, width: StripWidth }
pub Strip is Json

pub fn cell_at(point: Point) -> Cell {
  min(point.y / cell_size, rows - 1) * columns + min(point.x / cell_size, columns - 1)
}

pub fn middle_of(cell: Cell) -> Point {
  Point {
    x: cell % columns * cell_size + cell_size / 2,
    y: cell / columns * cell_size + cell_size / 2,
  }
}

// The cells cover the map, and no two of them are the same piece of ground.
pub proof fn cells_tile_the_map(point: Point, cell: Cell) {
  spec middle = middle_of(cell_at(point))
  claim (point.x - middle.x).abs() <= cell_size / 2 and (point.y - middle.y).abs() <= cell_size / 2
  claim cell_at(middle_of(cell)) == cell
}

pub fn Strip.touches(self, cell: Cell) -> Bool { @touches_square(cell % columns, cell / columns) }

// This errs toward the buffer, so that a square with only a corner in the strip is protected too.
pub fn Strip.touches_square(self, column: GridLine, row: GridLine) -> Bool {
  (east, south) = (column * cell_size + cell_size / 2, row * cell_size + cell_size / 2)
  distance_to_segment(east, south, @from, @to) <= F64(@width) / 2.0 + F64(cell_reach)
}

pub type Land { zones: List<Zone> }
  claim @zones.size == cell_count

pub fn Land.zone(self, cell: Cell) -> Zone { @zones[cell] }

spec fn Land.is_buffer_in(self, block: Block, square: Square) -> Bool {
  block.has(square) and @zone(square.nearest_cell()) == :buffer
}

// The squares of a block whose nearest cells are a buffer's.
pub fn Land.buffers_in(self, block: Block) -> List<Square> {
  claim every square: Square { result.has(square) == @is_buffer_in(block, square) }

  var found = List<Square>()
  if block.west > block.east { return found }
  for row in block.north..=block.south {
    invariant every square: Square {
      found.has(square) == (square.row < row and @is_buffer_in(block, square))
    }

    // Most rows have none, and this is quick.
    first = Square { column: block.west, row }.nearest_cell()
    last = Square { column: block.east, row }.nearest_cell()

    if not @zones[first..=last].has(:buffer) { continue }

    for column in block.west..=block.east {
      invariant every square: Square {
        found.has(square)
          == ((square.row < row or (square.row == row and square.column < column))
            and @is_buffer_in(block, square))
      }

      here = Square { column, row }
      if @zone(here.nearest_cell()) == :buffer { found.push(here) }
    }
  }

  found
}

// A buffer strip takes the cells that it touches, even those inside the field's outline.
pub spec fn Land.is_survey_of(self, outline: [Point], strips: [Strip]) -> Bool {
  every cell: Cell {
    (@zone(cell) == :buffer) == strips.any(strip => strip.touches(cell))
      and (@zone(cell) == :field) == (@zone(cell) != :buffer and middle_of(cell).is_inside(outline))
  }
}

pub fn survey(outline: [Point], strips: [Strip]) -> Land {
  claim result.is_survey_of(outline, strips)

  Land { zones: List.filled_by(cell_count, cell => zone_of(cell, outline, strips)) }
}

fn zone_of(cell: Cell, outline: [Point], strips: [Strip]) -> Zone {
  if strips.any(strip => strip.touches(cell)) { return :buffer }
  if middle_of(cell).is_inside(outline) { :field } else { :outside }
}
