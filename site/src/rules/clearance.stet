// Whether a nozzle's spray would get at a buffer strip, in one wind or in any of a plan's range.
import ./flight { Flight, Pose }
import ./land { Block, Land, Square }
import ./plan { Plan }
import ./reach { is_in_reach, reach_is_within, reaches }
import ./spray { Drop, Side, Wind, footprint, footprint_block }
import ./wind_groups { Fans, WindGroup }

// Off the map, a strip has the shape that it's drawn with. But a real creek runs on, so the guard
// also allows no drop there whose nearest cell is a buffer's.
pub type Edge = as_drawn | guarded

// Something that a strip touches is within the nozzle's reach, or a drop lands behind the guard.
pub spec fn endangers(pose: Pose, side: Side, wind: Wind, edge: Edge, plan: Plan) -> Bool {
  opaque
  drops = footprint(pose, side, plan.boom, wind)
  (any drop in drops { is_off_limits(drop.square(), edge, plan) })
    or (wind.speed > 0 and crosses_buffer(drops, plan))
}

spec fn crosses_buffer(drops: [Drop], plan: Plan) -> Bool {
  opaque
  any square: Square {
    is_touched(square, plan) and is_in_reach(square, drops.map(drop => drop.square()))
  }
}

spec fn is_off_limits(square: Square, edge: Edge, plan: Plan) -> Bool {
  is_touched(square, plan)
    or (edge == :guarded and plan.strips.any(strip => strip.touches(square.nearest_cell())))
}

spec fn is_touched(square: Square, plan: Plan) -> Bool {
  plan.strips.any(strip => strip.touches(square.nearest_cell()))
    and (square.is_on_map()
      or plan.strips.any(strip => strip.touches_square(square.column, square.row)))
}

pub spec fn is_exposed(pose: Pose, side: Side, edge: Edge, plan: Plan) -> Bool {
  opaque
  any wind: Wind {
    plan.range().has_wind(wind) and endangers(pose, side, wind, edge, plan)
  }
}

// For each tick of a flight at which a nozzle may be open, whether some wind in the range would
// take its spray to a buffer.
pub fn exposures(
  flight: Flight,
  side: Side,
  is_open: [Bool],
  edge: Edge,
  plan: Plan,
  land: Land,
) -> List<Bool> {
  proved require land.is_survey_of(plan.outline, plan.strips), is_open.size == flight.poses.size
  claim result.size == flight.poses.size
  claim every tick, pose in flight.poses {
    result[tick] == (is_open[tick] and is_exposed(pose, side, edge, plan))
  }

  group = WindGroup(plan.range().winds(), plan.boom)
  var exposed = List<Bool>(), culprit: Wind? = none
  for tick, pose in flight.poses {
    invariant exposed.size == tick and if culprit is some(wind) { group.winds.has(wind) }

    // The wind that was to blame at one tick nearly always is at the next.
    if not is_open[tick] {
      culprit = none
    } else if not (culprit is some(wind) and reaches_buffer(pose, side, wind, edge, plan, land)) {
      culprit = find_culprit(group, pose, side, edge, plan, land)
    }

    exposed.push(culprit is not none)
  }

  exposed
}

// A wind of the group that would take the nozzle's spray to a buffer, if there is one.
fn find_culprit(
  group: WindGroup,
  pose: Pose,
  side: Side,
  edge: Edge,
  plan: Plan,
  land: Land,
) -> Wind? {
  proved require land.is_survey_of(plan.outline, plan.strips), group.boom == plan.boom
  claim is_culprit(result, group, pose, side, edge, plan)

  if group.parts.is_empty() {
    return group.winds.first_where(wind => reaches_buffer(pose, side, wind, edge, plan, land))
  }

  near = buffers_near(group, Fans(pose, side, plan.boom), edge, plan, land)
  prove every wind in group.winds { has_threats(near, pose, side, wind, edge, plan) } by {
    group.covers_reach(pose, side, wind)
  }

  search(group, near, pose, side, edge, plan, land)
}

fn buffers_near(group: WindGroup, fans: Fans, edge: Edge, plan: Plan, land: Land) -> List<Square> {
  proved require land.is_survey_of(plan.outline, plan.strips)
  claim every square: Square {
    if group.may_reach(fans, square) and is_off_limits(square, edge, plan) { result.has(square) }
  }

  in_block = land.buffers_in(group.block(fans))
  near = group.narrowed(fans, in_block)
  prove every square: Square {
    if group.may_reach(fans, square) and is_off_limits(square, edge, plan) { near.has(square) }
  }

  only_shunned(near, edge, plan, land)
}

fn only_shunned(squares: [Square], edge: Edge, plan: Plan, land: Land) -> List<Square> {
  proved require land.is_survey_of(plan.outline, plan.strips)
  claim every square in squares {
    if is_off_limits(square, edge, plan) { result.has(square) }
  }

  squares.filter(square => is_shunned(square, edge, plan, land))
}

// Each part of the group is only tried against the squares that it may reach.
fn search(
  group: WindGroup,
  near: [Square],
  pose: Pose,
  side: Side,
  edge: Edge,
  plan: Plan,
  land: Land,
) -> Wind? {
  proved require land.is_survey_of(plan.outline, plan.strips), group.boom == plan.boom
  proved require every wind in group.winds { has_threats(near, pose, side, wind, edge, plan) }
  claim is_culprit(result, group, pose, side, edge, plan)

  if near.is_empty() {
    prove every wind in group.winds { not endangers(pose, side, wind, edge, plan) } by {
      danger_is_near(near, pose, side, wind, edge, plan)
    }

    return none
  }

  if group.parts.is_empty() {
    return group.winds.first_where(wind => reaches_buffer(pose, side, wind, edge, plan, land))
  }

  fans = Fans(pose, side, plan.boom)
  for part in group.parts {
    nearer = part.narrowed(fans, near)
    prove every wind in part.winds { has_threats(nearer, pose, side, wind, edge, plan) } by {
      prove has_threats(near, pose, side, wind, edge, plan)
      part.covers_reach(pose, side, wind)
    }

    if search(part, nearer, pose, side, edge, plan, land) is some(wind) { return wind }
  }

  none
}

spec fn is_culprit(
  found: Wind?,
  group: WindGroup,
  pose: Pose,
  side: Side,
  edge: Edge,
  plan: Plan,
) -> Bool {
  match found {
    some(wind) => group.winds.has(wind) and endangers(pose, side, wind, edge, plan)
    none => every wind in group.winds { not endangers(pose, side, wind, edge, plan) }
  }
}

// The squares take in all those within the nozzle's reach that it has to keep away from.
spec fn has_threats(
  squares: [Square],
  pose: Pose,
  side: Side,
  wind: Wind,
  edge: Edge,
  plan: Plan,
) -> Bool {
  opaque
  wet = footprint(pose, side, plan.boom, wind).map(drop => drop.square())
  every square: Square {
    if is_in_reach(square, wet) and is_off_limits(square, edge, plan) { squares.has(square) }
  }
}

proof fn danger_is_near(
  near: [Square],
  pose: Pose,
  side: Side,
  wind: Wind,
  edge: Edge,
  plan: Plan,
) {
  require has_threats(near, pose, side, wind, edge, plan)
  claim if endangers(pose, side, wind, edge, plan) { not near.is_empty() }

  drops = footprint(pose, side, plan.boom, wind)
  reach_is_within(footprint_block(pose, side, plan.boom, wind), drops.map(drop => drop.square()))
}

pub fn reaches_buffer(
  pose: Pose,
  side: Side,
  wind: Wind,
  edge: Edge,
  plan: Plan,
  land: Land,
) -> Bool {
  proved require land.is_survey_of(plan.outline, plan.strips)
  claim result == endangers(pose, side, wind, edge, plan)

  spec drops = footprint(pose, side, plan.boom, wind)
  block = footprint_block(pose, side, plan.boom, wind)
  near = land.buffers_in(block)
  proof reach_is_in_block(drops, block)
  prove every square: Square {
    if block.has(square) and is_off_limits(square, edge, plan) { near.has(square) }
  }

  if near.is_empty() { return false }
  wet = footprint(pose, side, plan.boom, wind).map(drop => drop.square())
  if wet.any(square => is_shunned(square, edge, plan, land)) { return true }

  // In still air all the droplets land on one patch, which has no gaps.
  if wind.speed == 0 { return false }
  touched = near.filter(square => is_buffer(square, plan, land))
  prove every square: Square { is_buffer(square, plan, land) == is_touched(square, plan) }
  prove every square: Square {
    touched.has(square) == (block.has(square) and is_touched(square, plan))
  }

  prove wet == drops.map(drop => drop.square())
  reaches(wet, touched)
}

proof fn reach_is_in_block(drops: [Drop], block: Block) {
  require every drop in drops { block.has(drop.square()) }
  claim every square: Square {
    if is_in_reach(square, drops.map(drop => drop.square())) { block.has(square) }
  }

  reach_is_within(block, drops.map(drop => drop.square()))
}

fn is_shunned(square: Square, edge: Edge, plan: Plan, land: Land) -> Bool {
  proved require land.is_survey_of(plan.outline, plan.strips)
  claim result == is_off_limits(square, edge, plan)

  match edge {
    :as_drawn => is_buffer(square, plan, land)
    :guarded => land.zone(square.nearest_cell()) == :buffer
  }
}

// A strip's ends are on the map, so one that touches a square off it touches the nearest cell too.
pub fn is_buffer(square: Square, plan: Plan, land: Land) -> Bool {
  land.zone(square.nearest_cell()) == :buffer
    and (square.is_on_map()
      or plan.strips.any(strip => strip.touches_square(square.column, square.row)))
}
