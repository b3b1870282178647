// Whether a nozzle's spray would get at a buffer strip in any wind of a plan's range. Trying each
// wind would be slow, so the search rules out a whole group of them at a time.
import ./danger { Edge, endangers, is_exposed, is_off_limits }
import ./flight { Flight, Pose }
import ./land { Square }
import ./plan { Plan }
import ./reach { is_in_reach, reach_is_within }
import ./scene { Scene }
import ./spray { Side, Wind, footprint, footprint_block }
import ./wind_groups { Fans, WindGroup }

// For each tick of a flight at which a nozzle may be open, whether some wind in the range would
// take its spray to a buffer.
pub fn exposures(
  flight: Flight,
  side: Side,
  is_open: [Bool],
  edge: Edge,
  scene: Scene,
) -> List<Bool> {
  proved require is_open.size == flight.poses.size
  claim result.size == flight.poses.size
  claim every tick, pose in flight.poses {
    result[tick] == (is_open[tick] and is_exposed(pose, side, edge, scene.plan))
  }

  group = WindGroup(scene.plan.range().winds(), scene.plan.boom)
  var exposed = List<Bool>(), culprit: Wind? = none
  for tick, pose in flight.poses {
    invariant exposed.size == tick and if culprit is some(wind) { group.winds.has(wind) }

    // The wind that was to blame at one tick nearly always is at the next.
    if not is_open[tick] {
      culprit = none
    } else if not (culprit is some(wind) and scene.endangers(pose, side, wind, edge)) {
      culprit = find_culprit(group, pose, side, edge, scene)
    }

    exposed.push(culprit is not none)
  }

  exposed
}

// A wind of the group that would take the nozzle's spray to a buffer, if there is one.
fn find_culprit(group: WindGroup, pose: Pose, side: Side, edge: Edge, scene: Scene) -> Wind? {
  proved require group.boom == scene.plan.boom
  claim is_culprit(result, group, pose, side, edge, scene.plan)

  if group.parts.is_empty() {
    return group.winds.first_where(wind => scene.endangers(pose, side, wind, edge))
  }

  near = buffers_near(group, Fans(pose, side, scene.plan.boom), edge, scene)
  prove every wind in group.winds { has_threats(near, pose, side, wind, edge, scene.plan) } by {
    group.covers_reach(pose, side, wind)
  }

  search(group, near, pose, side, edge, scene)
}

fn buffers_near(group: WindGroup, fans: Fans, edge: Edge, scene: Scene) -> List<Square> {
  claim every square: Square {
    if group.may_reach(fans, square) and is_off_limits(square, edge, scene.plan) {
      result.has(square)
    }
  }

  in_block = scene.land.buffers_in(group.block(fans))
  near = group.narrowed(fans, in_block)
  prove every square: Square {
    if group.may_reach(fans, square) and is_off_limits(square, edge, scene.plan) {
      near.has(square)
    }
  }

  only_off_limits(near, edge, scene)
}

fn only_off_limits(squares: [Square], edge: Edge, scene: Scene) -> List<Square> {
  claim every square in squares {
    if is_off_limits(square, edge, scene.plan) { result.has(square) }
  }

  squares.filter(square => scene.is_off_limits(square, edge))
}

// Each part of the group is only tried against the squares that it may reach.
fn search(
  group: WindGroup,
  near: [Square],
  pose: Pose,
  side: Side,
  edge: Edge,
  scene: Scene,
) -> Wind? {
  proved require group.boom == scene.plan.boom
  proved require every wind in group.winds { has_threats(near, pose, side, wind, edge, scene.plan) }
  claim is_culprit(result, group, pose, side, edge, scene.plan)

  if near.is_empty() {
    prove every wind in group.winds { not endangers(pose, side, wind, edge, scene.plan) } by {
      danger_is_near(near, pose, side, wind, edge, scene.plan)
    }

    return none
  }

  if group.parts.is_empty() {
    return group.winds.first_where(wind => scene.endangers(pose, side, wind, edge))
  }

  fans = Fans(pose, side, scene.plan.boom)
  for part in group.parts {
    nearer = part.narrowed(fans, near)
    prove every wind in part.winds { has_threats(nearer, pose, side, wind, edge, scene.plan) } by {
      prove has_threats(near, pose, side, wind, edge, scene.plan)
      part.covers_reach(pose, side, wind)
    }

    if search(part, nearer, pose, side, edge, scene) is some(wind) { return wind }
  }

  none
}

spec fn is_culprit(
  found: Wind?,
  group: WindGroup,
  pose: Pose,
  side: Side,
  edge: Edge,
  plan: Plan,
) -> Bool {
  match found {
    some(wind) => group.winds.has(wind) and endangers(pose, side, wind, edge, plan)
    none => every wind in group.winds { not endangers(pose, side, wind, edge, plan) }
  }
}

// The squares take in all those within the nozzle's reach that it has to keep away from.
spec fn has_threats(
  squares: [Square],
  pose: Pose,
  side: Side,
  wind: Wind,
  edge: Edge,
  plan: Plan,
) -> Bool {
  opaque
  wet = footprint(pose, side, plan.boom, wind).map(drop => drop.square())
  every square: Square {
    if is_in_reach(square, wet) and is_off_limits(square, edge, plan) { squares.has(square) }
  }
}

proof fn danger_is_near(
  near: [Square],
  pose: Pose,
  side: Side,
  wind: Wind,
  edge: Edge,
  plan: Plan,
) {
  require has_threats(near, pose, side, wind, edge, plan)
  claim if endangers(pose, side, wind, edge, plan) { not near.is_empty() }

  drops = footprint(pose, side, plan.boom, wind)
  reach_is_within(footprint_block(pose, side, plan.boom, wind), drops.map(drop => drop.square()))
}
