// Whether a nozzle's spray would get at a buffer strip in one wind. Each method is proved to give
// what its namesake in danger.stet does, and is quick because it looks cells up in the survey.
import ./danger { Edge, endangers, is_off_limits, is_touched }
import ./flight { Pose }
import ./land { Block, Land, Square }
import ./plan { Plan }
import ./reach { is_in_reach, reach_is_within, reaches }
import ./spray { Drop, Side, Wind, footprint, footprint_block }

// A plan, with the survey of its land.
pub type Scene { pub readonly plan: read Plan, pub readonly land: read Land }
  claim @land.is_survey_of(@plan.outline, @plan.strips)

pub fn Scene.new(plan: Plan, land: Land) -> Scene {
  proved require land.is_survey_of(plan.outline, plan.strips)

  Scene { plan, land }
}

// A strip's ends are on the map, so one that touches a square off it touches the nearest cell too.
pub fn Scene.is_touched(self, square: Square) -> Bool {
  claim result == is_touched(square, @plan)

  @land.zone(square.nearest_cell()) == :buffer
    and (square.is_on_map()
      or @plan.strips.any(strip => strip.touches_square(square.column, square.row)))
}

pub fn Scene.is_off_limits(self, square: Square, edge: Edge) -> Bool {
  claim result == is_off_limits(square, edge, @plan)

  match edge {
    :as_drawn => @is_touched(square)
    :guarded => @land.zone(square.nearest_cell()) == :buffer
  }
}

pub fn Scene.endangers(self, pose: Pose, side: Side, wind: Wind, edge: Edge) -> Bool {
  claim result == endangers(pose, side, wind, edge, @plan)

  spec drops = footprint(pose, side, @plan.boom, wind)
  block = footprint_block(pose, side, @plan.boom, wind)
  near = @land.buffers_in(block)
  proof reach_is_in_block(drops, block)
  prove every square: Square {
    if block.has(square) and is_off_limits(square, edge, @plan) { near.has(square) }
  }

  if near.is_empty() { return false }
  wet = footprint(pose, side, @plan.boom, wind).map(drop => drop.square())
  if wet.any(square => @is_off_limits(square, edge)) { return true }

  // In still air all the droplets land on one patch, which has no gaps.
  if wind.speed == 0 { return false }
  touched = near.filter(square => @is_touched(square))
  prove every square: Square { @is_touched(square) == is_touched(square, @plan) }
  prove every square: Square {
    touched.has(square) == (block.has(square) and is_touched(square, @plan))
  }

  prove wet == drops.map(drop => drop.square())
  reaches(wet, touched)
}

proof fn reach_is_in_block(drops: [Drop], block: Block) {
  require every drop in drops { block.has(drop.square()) }
  claim every square: Square {
    if is_in_reach(square, drops.map(drop => drop.square())) { block.has(square) }
  }

  reach_is_within(block, drops.map(drop => drop.square()))
}
