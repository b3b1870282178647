// The widest margins have over a thousand winds, which is too many to try at every tick. Winds that
// carry spray to much the same place are grouped, so that a whole group can be ruled out at once.
import ./envelope { Direction, Envelope }
import ./flight { Pose }
import ./land { Block, Square, cell_size }
import ./reach { is_behind, is_in_reach, not_past, reach_stays_behind }
import ./spray { Boom, Carry, Droplets, Side, Wind, carry_of, envelope_of, footprint }

// The least and the most that some winds carry the spray, each way.
data Spread { least: Carry, most: Carry }

spec fn Spread.has(self, carry: Carry) -> Bool {
  @least.east <= carry.east <= @most.east and @least.south <= carry.south <= @most.south
}

// A group is split into smaller ones, unless all of its winds have the same carry.
pub type WindGroup {
  pub readonly winds: List<Wind>,
  pub readonly parts: List<WindGroup>,
  pub readonly boom: Boom,
  spread: Spread,
}
  claim every wind in @winds { @spread.has(carry_of(@boom, wind)) }
  claim every part in @parts {
    part.boom == @boom and every wind in part.winds { @winds.has(wind) }
  }
  claim @parts.is_empty() or every wind in @winds {
    any part in @parts { part.winds.has(wind) }
  }

pub fn WindGroup.new(winds: [Wind], boom: Boom) -> WindGroup {
  require not winds.is_empty()
  claim result.winds == winds and result.boom == boom

  spread = spread_of(winds, boom)
  Spread { least, most } = spread
  if least == most { return WindGroup { winds, parts: [], boom, spread } }
  first = winds.filter(wind => spread.is_in_first_half(carry_of(boom, wind)))
  second = winds.filter(wind => not spread.is_in_first_half(carry_of(boom, wind)))
  WindGroup { winds, parts: [WindGroup(first, boom), WindGroup(second, boom)], boom, spread }
}

fn spread_of(winds: [Wind], boom: Boom) -> Spread {
  claim every wind in winds { result.has(carry_of(boom, wind)) }

  var least = carry_of(boom, winds[0]), most = least
  for wind in winds {
    carry = carry_of(boom, wind)
    least = Carry { east: min(least.east, carry.east), south: min(least.south, carry.south) }
    most = Carry { east: max(most.east, carry.east), south: max(most.south, carry.south) }
  }

  Spread { least, most }
}

// A spread is cut across its longer side.
fn Spread.is_in_first_half(self, carry: Carry) -> Bool {
  if @most.east - @least.east >= @most.south - @least.south {
    2 * carry.east < @least.east + @most.east
  } else {
    2 * carry.south < @least.south + @most.south
  }
}

// A nozzle's three fans, before any wind has shifted them.
pub data Fans { coarse: Envelope, medium: Envelope, fine: Envelope }

pub fn Fans.new(pose: Pose, side: Side, boom: Boom) -> Fans {
  Fans {
    coarse: envelope_of(:coarse, pose, side, boom),
    medium: envelope_of(:medium, pose, side, boom),
    fine: envelope_of(:fine, pose, side, boom),
  }
}

// No wind of the group wets a square that's further than this in a direction.
fn WindGroup.furthest(self, fans: Fans, toward: Direction) -> Int {
  claim never panics

  Spread { least, most } = @spread
  push = max(least.east * toward.east, most.east * toward.east)
    + max(least.south * toward.south, most.south * toward.south)
  coarse = fans.coarse.extent(toward) + Droplets.coarse.carries * push
  medium = fans.medium.extent(toward) + Droplets.medium.carries * push
  fine = fans.fine.extent(toward) + Droplets.fine.carries * push
  max(coarse, max(medium, fine)).floor_div(cell_size)
}

pub spec fn WindGroup.may_reach(self, fans: Fans, square: Square) -> Bool {
  opaque
  every toward: Direction {
    is_behind(square, toward.east, toward.south, @furthest(fans, toward))
  }
}

// Nothing that's ruled out is within the nozzle's reach, in any wind of the group.
pub proof fn WindGroup.covers_reach(self, pose: Pose, side: Side, wind: Wind) {
  require @winds.has(wind)

  spec wet = footprint(pose, side, @boom, wind).map(drop => drop.square())
  spec fans = Fans(pose, side, @boom)
  claim every square: Square {
    if is_in_reach(square, wet) { @may_reach(fans, square) }
  }

  prove every toward: Direction {
    every square: Square {
      if is_in_reach(square, wet) {
        is_behind(square, toward.east, toward.south, @furthest(fans, toward))
      }
    }
  } by {
    prove every wetted in wet {
      wetted.column * toward.east + wetted.row * toward.south <= @furthest(fans, toward)
    } by {
      @wets_no_further(fans, toward, wetted, carry_of(@boom, wind))
    }

    reach_stays_behind(wet, toward.east, toward.south, @furthest(fans, toward))
  }
}

proof fn WindGroup.wets_no_further(
  self,
  fans: Fans,
  toward: Direction,
  square: Square,
  carry: Carry,
) {
  require @spread.has(carry)
  require Droplets.coarse.may_wet(square, fans.coarse, carry)
    or Droplets.medium.may_wet(square, fans.medium, carry)
    or Droplets.fine.may_wet(square, fans.fine, carry)
  claim square.column * toward.east + square.row * toward.south <= @furthest(fans, toward)

  prove carry.east * toward.east
    <= max(@spread.least.east * toward.east, @spread.most.east * toward.east)
  prove carry.south * toward.south
    <= max(@spread.least.south * toward.south, @spread.most.south * toward.south)

  // Whichever fan wets the square, its envelope is shifted no further than the spread allows.
  if Droplets.coarse.may_wet(square, fans.coarse, carry) {
    fans.coarse.stays_within_extent(toward, square, carry.east, carry.south)
  } else if Droplets.medium.may_wet(square, fans.medium, carry) {
    fans.medium.stays_within_extent(toward, square, 2 * carry.east, 2 * carry.south)
  } else {
    fans.fine.stays_within_extent(toward, square, 4 * carry.east, 4 * carry.south)
  }
}

pub fn WindGroup.block(self, fans: Fans) -> Block {
  claim every square: Square {
    if @may_reach(fans, square) { result.has(square) }
  }

  Block {
    west: (-@furthest(fans, Direction { east: -1, south: 0 })).clamp(-1000, 1000),
    east: @furthest(fans, Direction { east: 1, south: 0 }).clamp(-1000, 1000),
    north: (-@furthest(fans, Direction { east: 0, south: -1 })).clamp(-1000, 1000),
    south: @furthest(fans, Direction { east: 0, south: 1 }).clamp(-1000, 1000),
  }
}

// With the heading, and turned by each quarter, these hug the reach closely from any side.
const slants = [
  Direction { east: 1, south: 0 }, Direction { east: 1, south: 1 },
  Direction { east: 2, south: 1 }, Direction { east: 1, south: 2 },
]

// Leaves out squares that are beyond the nozzle's reach in every wind of the group.
pub fn WindGroup.narrowed(self, fans: Fans, squares: [Square]) -> List<Square> {
  claim every square in squares {
    if @may_reach(fans, square) { result.has(square) }
  }

  var near: List<Square> = squares
  for slant in slants[..] + [fans.coarse.heading] {
    var toward = slant
    for _ in 0..4 {
      if near.is_empty() { return near }
      near = not_past(near, toward.east, toward.south, @furthest(fans, toward))
      toward = Direction { east: -toward.south, south: toward.east }
    }
  }

  near
}
