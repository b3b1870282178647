// The widest margins have over a thousand winds, which is too many to try at every tick. Winds that
// carry spray to much the same place are grouped, so that a whole group can be ruled out at once.
import ./envelope { Direction, Envelope }
import ./flight { Pose }
import ./land { Block, GridLine, Square, cell_size }
import ./reach { not_past }
import ./spray { Boom, Carry, Droplets, Side, Wind, carry_of, envelope_of }

// The least and the most that some winds carry the spray, each way.
data Spread { least: Carry, most: Carry }

// A group is split into smaller ones, unless all of its winds have the same carry.
pub type WindGroup {
  pub readonly winds: List<Wind>,
  pub readonly parts: List<WindGroup>,
  spread: Spread,
}

pub fn WindGroup.new(winds: [Wind], boom: Boom) -> WindGroup {
  require not winds.is_empty()

  spread = spread_of(winds, boom)
  Spread { least, most } = spread
  if least == most { return WindGroup { winds, parts: [], spread } }
  first = winds.filter(wind => spread.is_in_first_half(carry_of(boom, wind)))
  second = winds.filter(wind => not spread.is_in_first_half(carry_of(boom, wind)))
  WindGroup { winds, parts: [WindGroup(first, boom), WindGroup(second, boom)], spread }
}

fn spread_of(winds: [Wind], boom: Boom) -> Spread {
  var least = carry_of(boom, winds[0]), most = least
  for wind in winds {
    carry = carry_of(boom, wind)
    least = Carry { east: min(least.east, carry.east), south: min(least.south, carry.south) }
    most = Carry { east: max(most.east, carry.east), south: max(most.south, carry.south) }
  }

  Spread { least, most }
}

// A spread is cut across its longer side.
fn Spread.is_in_first_half(self, carry: Carry) -> Bool {
  if @most.east - @least.east >= @most.south - @least.south {
    2 * carry.east < @least.east + @most.east
  } else {
    2 * carry.south < @least.south + @most.south
  }
}

// A nozzle's three fans, before any wind has shifted them.
pub data Fans { coarse: Envelope, medium: Envelope, fine: Envelope }

pub fn Fans.new(pose: Pose, side: Side, boom: Boom) -> Fans {
  Fans {
    coarse: envelope_of(:coarse, pose, side, boom),
    medium: envelope_of(:medium, pose, side, boom),
    fine: envelope_of(:fine, pose, side, boom),
  }
}

// No wind of the group wets a square that's further than this in a direction.
fn WindGroup.furthest(self, fans: Fans, toward: Direction) -> Int {
  Spread { least, most } = @spread
  push = max(least.east * toward.east, most.east * toward.east)
    + max(least.south * toward.south, most.south * toward.south)
  coarse = fans.coarse.extent(toward) + Droplets.coarse.carries * push
  medium = fans.medium.extent(toward) + Droplets.medium.carries * push
  fine = fans.fine.extent(toward) + Droplets.fine.carries * push
  max(coarse, max(medium, fine)).floor_div(cell_size)
}

// A block that holds the nozzle's reach in every wind of the group.
pub fn WindGroup.block(self, fans: Fans) -> Block {
  Block {
    west: (-@furthest(fans, Direction { east: -1, south: 0 })).clamp(-1000, 1000),
    east: @furthest(fans, Direction { east: 1, south: 0 }).clamp(-1000, 1000),
    north: (-@furthest(fans, Direction { east: 0, south: -1 })).clamp(-1000, 1000),
    south: @furthest(fans, Direction { east: 0, south: 1 }).clamp(-1000, 1000),
  }
}

// With the heading, and turned by each quarter, these hug the reach closely from any side.
const slants = [
  Direction { east: 1, south: 0 }, Direction { east: 1, south: 1 },
  Direction { east: 2, south: 1 }, Direction { east: 1, south: 2 },
]

// Leaves out squares that are beyond the nozzle's reach in every wind of the group.
pub fn WindGroup.narrowed(self, fans: Fans, squares: [Square]) -> List<Square> {
  var near: List<Square> = squares
  for slant in slants[..] + [fans.coarse.heading] {
    var toward = slant
    for _ in 0..4 {
      if near.is_empty() { return near }
      near = not_past(near, toward.east, toward.south, @furthest(fans, toward))
      toward = Direction { east: -toward.south, south: toward.east }
    }
  }

  near
}
