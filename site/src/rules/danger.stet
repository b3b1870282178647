// What it means for a nozzle's spray to get at a buffer strip. These words are only for claims.
// scene.stet works them out under the same names, and clearance.stet works out `is_exposed`.
import ./flight { Pose }
import ./land { Square }
import ./plan { Plan }
import ./reach { is_in_reach }
import ./spray { Drop, Side, Wind, footprint }

// Off the map, a strip has the shape that it's drawn with. But a real creek runs on, so the guard
// also allows no drop there whose nearest cell is a buffer's.
pub type Edge = as_drawn | guarded

// Something that a strip touches is within the nozzle's reach, or a drop lands behind the guard.
pub spec fn endangers(pose: Pose, side: Side, wind: Wind, edge: Edge, plan: Plan) -> Bool {
  opaque
  drops = footprint(pose, side, plan.boom, wind)
  (any drop in drops { is_off_limits(drop.square(), edge, plan) })
    or (wind.speed > 0 and crosses_buffer(drops, plan))
}

spec fn crosses_buffer(drops: [Drop], plan: Plan) -> Bool {
  opaque
  any square: Square {
    is_touched(square, plan) and is_in_reach(square, drops.map(drop => drop.square()))
  }
}

pub spec fn is_off_limits(square: Square, edge: Edge, plan: Plan) -> Bool {
  is_touched(square, plan)
    or (edge == :guarded and plan.strips.any(strip => strip.touches(square.nearest_cell())))
}

pub spec fn is_touched(square: Square, plan: Plan) -> Bool {
  plan.strips.any(strip => strip.touches(square.nearest_cell()))
    and (square.is_on_map()
      or plan.strips.any(strip => strip.touches_square(square.column, square.row)))
}

// Some wind in the plan's range endangers a buffer.
pub spec fn is_exposed(pose: Pose, side: Side, edge: Edge, plan: Plan) -> Bool {
  opaque
  any wind: Wind {
    plan.range().has_wind(wind) and endangers(pose, side, wind, edge, plan)
  }
}
