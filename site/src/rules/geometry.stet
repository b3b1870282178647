// Places on the map. They're whole centimeters east and south of its top left corner.
import json { Json }

pub const map_width = 9600
pub const map_height = 5600

pub type East = Int where 0 <= it <= map_width
pub type South = Int where 0 <= it <= map_height

pub data Point { x: East, y: South }
pub Point is Json

// The point of the map that's nearest to a place, which may be off it.
pub fn Point.near(x: F64, y: F64) -> Point {
  Point { x: x.round().to_int_clamped(0, map_width), y: y.round().to_int_clamped(0, map_height) }
}

// The point at a place, or none if that's off the map.
pub fn Point.at(x: F64, y: F64) -> Point? {
  Point { x: try East.of(x.round().to_int_clamped()), y: try South.of(y.round().to_int_clamped()) }
}

pub fn Point.moved(self, east: Int, south: Int) -> Point {
  Point { x: (@x + east).clamp(0, map_width), y: (@y + south).clamp(0, map_height) }
}

pub fn Point.halfway_to(self, other: Point) -> Point {
  Point { x: (@x + other.x) / 2, y: (@y + other.y) / 2 }
}

pub fn Point.distance_to(self, other: Point) -> F64 { length(F64(other.x - @x), F64(other.y - @y)) }

// The place may be off the map.
pub fn distance_to_segment(east: Int, south: Int, from: Point, to: Point) -> F64 {
  (run_x, run_y) = (F64(to.x - from.x), F64(to.y - from.y))
  (x, y) = (F64(east - from.x), F64(south - from.y))
  if from == to { return length(x, y) }
  share = ((x * run_x + y * run_y) / (run_x * run_x + run_y * run_y)).clamp(0.0, 1.0)
  length(x - share * run_x, y - share * run_y)
}

fn length(x: F64, y: F64) -> F64 { (x * x + y * y).sqrt() }

// A point is inside if a line going east from it crosses the outline an odd number of times.
pub fn Point.is_inside(self, outline: [Point]) -> Bool {
  var is_inside = false
  for i, from in outline {
    to = outline[(i + 1) % outline.size]
    if (from.y > @y) == (to.y > @y) { continue }
    side = (to.x - from.x) * (@y - from.y) - (@x - from.x) * (to.y - from.y)
    if (if to.y > from.y { side > 0 } else { side < 0 }) { is_inside = not is_inside }
  }

  is_inside
}
