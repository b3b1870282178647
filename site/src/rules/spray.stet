// Where the spray from one nozzle comes down. Lengths are in centimeters.
import json { Json }
import ./flight { Pose }
import ./land { Cell, GridLine, cell_size, columns, rows }

pub table Side | label: Str | leftward: F64 {
  left         | "Left"     | 1.0
  right        | "Right"    | -1.0
}

// Small droplets fall more slowly, so the wind carries them further and they spread more.
table Droplets | share: F64 | fall_speed: F64 | blur: F64 {
  coarse       | 0.70       | 800.0           | 80.0
  medium       | 0.22       | 400.0           | 120.0
  fine         | 0.08       | 200.0           | 170.0
}

pub type WindSpeed = Int where 0 <= it <= 800
pub type Bearing = Int where 0 <= it < 360
pub type Swath = Int where 300 <= it <= 800
pub type Height = Int where 100 <= it <= 500

// As in a forecast, `from` is where the wind comes from, in degrees clockwise from north.
pub data Wind { speed: WindSpeed, from: Bearing }
pub Wind is Json

// Each of the two nozzles covers half of the swath.
pub data Boom { swath: Swath, height: Height }
pub Boom is Json

pub type Weight = Int where 1 <= it <= 1_000_000

// A share of the spray. For one that lands off the map, `cell` is the nearest cell on it, and
// `off_map` has the column and the row where it does land.
pub data Drop { cell: Cell, weight: Weight, off_map: (GridLine, GridLine)? = none }
pub type Footprint = List<Drop> where not it.is_empty()

// How far east and south the wind carries the bulk of the spray.
pub fn main_drift(boom: Boom, wind: Wind) -> (F64, F64) { drift(:coarse, boom, wind) }

fn drift(droplets: Droplets, boom: Boom, wind: Wind) -> (F64, F64) {
  distance = F64(wind.speed) * F64(boom.height) / droplets.fall_speed
  angle = F64(wind.from).to_radians()
  (-distance * angle.sin(), distance * angle.cos())
}

// The middle of a nozzle's half of the swath.
pub fn nozzle_place(pose: Pose, side: Side, boom: Boom) -> (F64, F64) {
  offset = side.leftward * F64(boom.swath) / 4.0
  (pose.x + offset * pose.south, pose.y - offset * pose.east)
}

pub fn footprint(pose: Pose, side: Side, boom: Boom, wind: Wind) -> Footprint {
  (x, y) = nozzle_place(pose, side, boom)
  var drops = List<Drop>()
  for droplets in Droplets.all {
    (east, south) = drift(droplets, boom, wind)
    add_fan(edit drops, Pose { ..pose, x: x + east, y: y + south }, F64(boom.swath) / 4.0, droplets)
  }

  drops
}

// A fan is a line across the drone's heading, with blurred edges. Two fans side by side add up to
// an even dose.
fn add_fan(edit drops: List<Drop>, middle: Pose, half_width: F64, droplets: Droplets) {
  (blur, east, south) = (droplets.blur, middle.east, middle.south)
  reach_x = blur * east.abs() + (half_width + blur) * south.abs()
  reach_y = blur * south.abs() + (half_width + blur) * east.abs()
  scale = droplets.share * 1e7 / (blur * blur)
  for row in grid_line(middle.y - reach_y)..grid_line(middle.y + reach_y) {
    y = (F64(row) + 0.5) * F64(cell_size) - middle.y
    for column in grid_line(middle.x - reach_x)..grid_line(middle.x + reach_x) {
      x = (F64(column) + 0.5) * F64(cell_size) - middle.x
      density =
        bump((x * east + y * south) / blur) * overlap(x * south - y * east, blur, half_width)
      if density * scale >= 1.0 {
        drops.push(drop_at(column, row, (density * scale).to_int_clamped(1, 1_000_000)))
      }
    }
  }
}

fn grid_line(place: F64) -> GridLine {
  (place / F64(cell_size)).round().to_int_clamped(-1000, 1000)
}

// A smooth hill, which is 1 at 0 and comes down to nothing at -1 and 1.
fn bump(at: F64) -> F64 {
  height = max(1.0 - at * at, 0.0)
  height * height
}

// How much of the fan's line is within `blur` of a place across it.
fn overlap(across: F64, blur: F64, half_width: F64) -> F64 {
  max(min(across + blur, half_width) - max(across - blur, -half_width), 0.0)
}

fn drop_at(column: GridLine, row: GridLine, weight: Weight) -> Drop {
  Drop {
    cell: row.clamp(0, rows - 1) * columns + column.clamp(0, columns - 1),
    weight,
    off_map: if 0 <= column < columns and 0 <= row < rows { none } else { (column, row) },
  }
}
