// Where the spray from one nozzle comes down. Lengths are in centimeters.
import json { Json }
import ./envelope { Envelope, heading_of }
import ./flight { Pose }
import ./land { Block, Cell, GridLine, Square, cell_size, columns }

pub table Side | label: Str | leftward: F64 {
  left         | "Left"     | 1.0
  right        | "Right"    | -1.0
}

// Small droplets fall more slowly, so the wind carries them further and they spread more.
// `carries` is how many times as far as the largest ones they drift.
pub table Droplets | share: F64 | carries: Carries | blur: F64 {
  coarse           | 0.70       | 1                | 80.0
  medium           | 0.22       | 2                | 120.0
  fine             | 0.08       | 4                | 170.0
}

type Carries = Int where 1 <= it <= 4

// The largest droplets fall at this many cm/s.
const fall_speed = 800.0

pub type WindSpeed = Int where 0 <= it <= 1100
pub type Bearing = Int where 0 <= it < 360
pub type Swath = Int where 300 <= it <= 800
pub type Height = Int where 100 <= it <= 500

// As in a forecast, `from` is where the wind comes from, in degrees clockwise from north.
pub data Wind { speed: WindSpeed, from: Bearing }
pub Wind is Json

// A wind that a plan can be set to. Only a margin takes it any higher.
pub type SetWind = Wind where it.speed <= 800

// Each of the two nozzles covers half of the swath.
pub data Boom { swath: Swath, height: Height }
pub Boom is Json

pub type Weight = Int where 1 <= it <= 1_000_000

// A share of the spray. For one that lands off the map, `cell` is the nearest cell on it, and
// `off_map` has the square where it does land.
pub data Drop { cell: Cell, weight: Weight, off_map: Square? = none }
pub type Footprint = List<Drop> where not it.is_empty()

pub fn Drop.square(self) -> Square {
  @off_map else Square { column: @cell % columns, row: @cell / columns }
}

spec fn Drop.lands_in(self, block: Block) -> Bool {
  block.has(@square()) and @square().nearest_cell() == @cell
}

// How far east and south the wind carries the bulk of the spray.
pub fn main_drift(boom: Boom, wind: Wind) -> (F64, F64) { drift(:coarse, boom, wind) }

// The same, to the nearest centimeter.
pub data Carry { east: Drift, south: Drift }
pub type Drift = Int where -700 <= it <= 700

pub fn carry_of(boom: Boom, wind: Wind) -> Carry {
  (east, south) = main_drift(boom, wind)
  Carry {
    east: east.round().to_int_clamped(-700, 700),
    south: south.round().to_int_clamped(-700, 700),
  }
}

fn drift(droplets: Droplets, boom: Boom, wind: Wind) -> (F64, F64) {
  distance = F64(wind.speed) * F64(boom.height) / (fall_speed / F64(droplets.carries))
  angle = F64(wind.from).to_radians()
  (-distance * angle.sin(), distance * angle.cos())
}

// The middle of a nozzle's half of the swath.
pub fn nozzle_place(pose: Pose, side: Side, boom: Boom) -> (F64, F64) {
  offset = side.leftward * F64(boom.swath) / 4.0
  (pose.x + offset * pose.south, pose.y - offset * pose.east)
}

// Rounding the nozzle's place, its heading and the carry moves a fan's edge by less than this.
const envelope_slack = 5.0

// A rectangle that holds the fan of one size of droplet in still air. A wind only shifts it.
pub fn envelope_of(droplets: Droplets, pose: Pose, side: Side, boom: Boom) -> Envelope {
  (x, y) = nozzle_place(pose, side, boom)
  depth = droplets.blur + envelope_slack
  Envelope {
    x: x.round().to_int_clamped(-50_000, 50_000),
    y: y.round().to_int_clamped(-50_000, 50_000),
    heading: heading_of(pose.east, pose.south),
    depth: depth.to_int_clamped(0, 400),
    width: (depth + F64(boom.swath) / 4.0).ceil().to_int_clamped(0, 400),
  }
}

pub spec fn Droplets.may_wet(self, square: Square, envelope: Envelope, carry: Carry) -> Bool {
  envelope.holds(square, @carries * carry.east, @carries * carry.south)
}

pub fn footprint(pose: Pose, side: Side, boom: Boom, wind: Wind) -> List<Drop> {
  claim never panics
  claim every drop in result { drop.lands_in(footprint_block(pose, side, boom, wind)) }
  claim every drop in result {
    any droplets: Droplets {
      droplets.may_wet(drop.square(), envelope_of(droplets, pose, side, boom), carry_of(boom, wind))
    }
  }

  carry = carry_of(boom, wind)
  var drops = List<Drop>()
  for droplets in Droplets.all {
    envelope = envelope_of(droplets, pose, side, boom)
    add_fan(edit drops, fan_of(droplets, pose, side, boom, wind), envelope, carry)
  }

  drops
}

// A block that holds the whole footprint, and is far quicker to work out.
pub fn footprint_block(pose: Pose, side: Side, boom: Boom, wind: Wind) -> Block {
  fan_of(:coarse, pose, side, boom, wind).block
    .joined(fan_of(:medium, pose, side, boom, wind).block)
    .joined(fan_of(:fine, pose, side, boom, wind).block)
}

// A fan is a line across the drone's heading, with blurred edges. Two fans side by side add up to
// an even dose.
data Fan { droplets: Droplets, middle: Pose, half_width: F64, block: Block }

fn fan_of(droplets: Droplets, pose: Pose, side: Side, boom: Boom, wind: Wind) -> Fan {
  (x, y) = nozzle_place(pose, side, boom)
  (east, south) = drift(droplets, boom, wind)
  middle = Pose { ..pose, x: x + east, y: y + south }
  (blur, half_width) = (droplets.blur, F64(boom.swath) / 4.0)
  extent_x = blur * pose.east.abs() + (half_width + blur) * pose.south.abs()
  extent_y = blur * pose.south.abs() + (half_width + blur) * pose.east.abs()
  block = Block {
    west: grid_line(middle.x - extent_x),
    east: grid_line(middle.x + extent_x),
    north: grid_line(middle.y - extent_y),
    south: grid_line(middle.y + extent_y),
  }

  Fan { droplets, middle, half_width, block }
}

fn add_fan(edit drops: List<Drop>, fan: Fan, envelope: Envelope, carry: Carry) {
  claim every drop in drops {
    (old drops).has(drop)
      or (drop.lands_in(fan.block) and fan.droplets.may_wet(drop.square(), envelope, carry))
  }

  Fan { droplets, middle, half_width, block } = fan
  (blur, east, south) = (droplets.blur, middle.east, middle.south)
  scale = droplets.share * 1e7 / (blur * blur)
  shift = (droplets.carries * carry.east, droplets.carries * carry.south)
  for row in block.north..block.south {
    y = (F64(row) + 0.5) * F64(cell_size) - middle.y
    (first, end) = envelope.columns_inside(row, block.west, block.east, shift.0, shift.1)
    for column in first..end {
      x = (F64(column) + 0.5) * F64(cell_size) - middle.x
      density =
        bump((x * east + y * south) / blur) * overlap(x * south - y * east, blur, half_width)
      if density * scale >= 1.0 {
        drops.push(drop_at(column, row, (density * scale).to_int_clamped(1, 1_000_000)))
      }
    }
  }
}

fn grid_line(place: F64) -> GridLine {
  (place / F64(cell_size)).round().to_int_clamped(-1000, 1000)
}

// A smooth hill, which is 1 at 0 and comes down to nothing at -1 and 1.
fn bump(at: F64) -> F64 {
  height = max(1.0 - at * at, 0.0)
  height * height
}

// How much of the fan's line is within `blur` of a place across it.
fn overlap(across: F64, blur: F64, half_width: F64) -> F64 {
  max(min(across + blur, half_width) - max(across - blur, -half_width), 0.0)
}

fn drop_at(column: GridLine, row: GridLine, weight: Weight) -> Drop {
  claim result.square() == Square { column, row } and result.cell == result.square().nearest_cell()

  square = Square { column, row }
  Drop {
    cell: square.nearest_cell(),
    weight,
    off_map: if square.is_on_map() { none } else { square },
  }
}
