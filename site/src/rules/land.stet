// The map is cut into square cells, and each cell belongs to exactly one zone.
import json { Json }
import ./geometry { Point, distance_to_segment, map_height, map_width }

pub const cell_size = 50
pub const columns = map_width / cell_size
pub const rows = map_height / cell_size
pub const cell_count = columns * rows

// This is half of a cell's diagonal, rounded up.
const cell_reach = 36

// Cells are numbered along each row, from the top left.
pub type Cell = Int where 0 <= it < cell_count

// A column or a row of the grid, which goes on past the map's edges.
pub type GridLine = Int where -1000 <= it <= 1000

pub type Zone = field | buffer | outside

pub const narrowest_strip = 50
pub const widest_strip = 1500

pub type StripWidth = Int where narrowest_strip <= it <= widest_strip

// A buffer strip is all the ground within half its width of the line between its ends.
pub data Strip { from: Point, to: Point, width: StripWidth }
pub Strip is Json

pub fn cell_at(point: Point) -> Cell {
  min(point.y / cell_size, rows - 1) * columns + min(point.x / cell_size, columns - 1)
}

pub fn middle_of(cell: Cell) -> Point {
  Point {
    x: cell % columns * cell_size + cell_size / 2,
    y: cell / columns * cell_size + cell_size / 2,
  }
}

// The cells cover the map, and no two of them are the same piece of ground.
pub proof fn cells_tile_the_map(point: Point, cell: Cell) {
  spec middle = middle_of(cell_at(point))
  claim (point.x - middle.x).abs() <= cell_size / 2 and (point.y - middle.y).abs() <= cell_size / 2
  claim cell_at(middle_of(cell)) == cell
}

pub fn Strip.touches(self, cell: Cell) -> Bool { @touches_square(cell % columns, cell / columns) }

// This errs toward the buffer, so that a square with only a corner in the strip is protected too.
pub fn Strip.touches_square(self, column: GridLine, row: GridLine) -> Bool {
  (east, south) = (column * cell_size + cell_size / 2, row * cell_size + cell_size / 2)
  distance_to_segment(east, south, @from, @to) <= F64(@width) / 2.0 + F64(cell_reach)
}

pub type Land { zones: List<Zone> }
  claim @zones.size == cell_count

pub fn Land.zone(self, cell: Cell) -> Zone { @zones[cell] }

// A buffer strip takes the cells that it touches, even those inside the field's outline.
pub spec fn Land.is_survey_of(self, outline: [Point], strips: [Strip]) -> Bool {
  every cell: Cell {
    (@zone(cell) == :buffer) == strips.any(strip => strip.touches(cell))
      and (@zone(cell) == :field) == (@zone(cell) != :buffer and middle_of(cell).is_inside(outline))
  }
}

pub fn survey(outline: [Point], strips: [Strip]) -> Land {
  claim result.is_survey_of(outline, strips)

  Land { zones: List.filled_by(cell_count, cell => zone_of(cell, outline, strips)) }
}

fn zone_of(cell: Cell, outline: [Point], strips: [Strip]) -> Zone {
  if strips.any(strip => strip.touches(cell)) { return :buffer }
  if middle_of(cell).is_inside(outline) { :field } else { :outside }
}
