// What the timeline shows of a flight, beside the tracks that are drawn.
import ./coverage { microliters_per_dose }
import ./flight { Pose }
import ./geometry { Point }
import ./land { cell_at }
import ./run { Run }
import ./spans { Span, stretches }
import ./spray { Side, main_drift, nozzle_place }

// The ticks at which a nozzle sprayed with a buffer strip within its reach.
pub fn buffer_hits(run: Run, side: Side) -> List<Span> {
  // Looking is slow, and the suggested times are proved to have none.
  if run.mission.timing == :suggested or run.mission.plan.strips.is_empty() { return [] }
  stretches(
    List.filled_by(
      run.tick,
      tick => run.has_sprayed(side, tick) and run.mission.has_buffer_in_reach(side, tick),
    )
  )
}

// The dose on the ground that the two nozzles are aimed at, in L/ha. One that's aimed off
// the map is left out, since no dose is kept for there.
pub fn dose_below(run: Run, pose: Pose) -> F64 {
  plan = run.mission.plan
  (east, south) = main_drift(plan.boom, run.mission.wind)
  amounts = Side.all.filter_map(side => {
    (x, y) = nozzle_place(pose, side, plan.boom)
    run.ground.amounts[cell_at(try Point.at(x + east, y + south))]
  })

  if amounts.is_empty() {
    0.0
  } else {
    F64(amounts.sum()) / F64(amounts.size * microliters_per_dose)
  }
}
