// What the timeline shows of a flight, beside the tracks that are drawn.
import ./coverage { microliters_per_dose }
import ./flight { Pose }
import ./geometry { Point }
import ./land { cell_at }
import ./mission { Mission }
import ./run { Run }
import ./spans { Span, stretches }
import ./spray { Side, main_drift, nozzle_place }

// The ticks at which liquid comes out of a nozzle.
pub fn spray_spans(mission: Mission, side: Side) -> List<Span> {
  stretches(List.filled_by(mission.flight.ticks(), tick => mission.is_spraying(side, tick)))
}

// The ticks at which some of that liquid lands in a buffer strip.
pub fn buffer_hits(mission: Mission, side: Side) -> List<Span> {
  // Looking is slow, and the suggested times are proved to have none.
  if mission.timing == :suggested or mission.plan.strips.is_empty() { return [] }
  stretches(List.filled_by(mission.flight.ticks(), tick => {
    mission.is_spraying(side, tick) and mission.reaches_buffer(side, tick)
  }))
}

// The dose on the ground that the two nozzles are aimed at, in L/ha.
pub fn dose_below(run: Run, pose: Pose) -> F64 {
  plan = run.mission.plan
  (east, south) = main_drift(plan.boom, plan.wind)
  amount = Side.all.sum(side => {
    (x, y) = nozzle_place(pose, side, plan.boom)
    run.ground.amounts[cell_at(Point.near(x + east, y + south))]
  })

  F64(amount) / F64(2 * microliters_per_dose)
}
