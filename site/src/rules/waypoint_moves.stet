// Moves of one waypoint in a row. Stretching rounds the tracks, and can squeeze a leg's to nothing,
// so each move starts again from the plan as it was before the first.
import ./map_edits { lost_bursts, move_waypoint }
import ./plan { Plan }

pub type Moves { first: Plan, pub readonly waypoint: Int, pub readonly plan: Plan }
  claim 0 <= @waypoint < @first.route.size and @waypoint < @plan.route.size
  // Whatever way the waypoint went, the plan is what a single move would have given.
  claim move_waypoint(@first, @waypoint, @plan.route[@waypoint]) == @plan

pub fn Moves.new(plan: Plan, waypoint: Int) -> Moves {
  require 0 <= waypoint < plan.route.size
  claim result.first == plan and result.plan == plan and result.waypoint == waypoint

  Moves { first: plan, waypoint, plan }
}

// Adds a move, or gives none if the path would be too long.
pub fn Moves.moved(self, east: Int, south: Int) -> Moves? {
  spec place = @plan.route[@waypoint].moved(east, south)
  claim result?.plan == move_waypoint(@first, @waypoint, place)
  claim if result is some(next) { next.first == @first and next.waypoint == @waypoint }

  // Going back to the first place is never refused, and leaves no trace.
  claim if place == @first.route[@waypoint] { result?.plan == @first }

  to = @plan.route[@waypoint].moved(east, south)
  Moves { ..self, plan: try move_waypoint(@first, @waypoint, to) }
}

// How many bursts are gone, apart from those that these moves had already dropped `earlier`.
pub fn Moves.dropped_since(self, earlier: Moves?) -> Int {
  already = if earlier is some(moves) and moves.first == @first and moves.waypoint == @waypoint {
    lost_bursts(@first, moves.plan.route)
  } else {
    []
  }

  lost_bursts(@first, @plan.route).count(burst => not already.has(burst))
}
