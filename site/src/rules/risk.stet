// Whether spray that's clear of the buffers in one flight would be throughout the range.
import ./clearance { exposures }
import ./danger { is_exposed }
import ./mission { Mission }
import ./run { Run }
import ./spans { Span, stretches }
import ./spray { Side }
import ./valve { Lag, is_spraying }

// Some flight of these switches, in the range, lets out liquid with a buffer in reach.
pub fn is_at_risk(mission: Mission) -> Bool {
  range = mission.plan.range()
  wettest = mission.flown_in(mission.wind, range.wettest_lag())
  exposed = Side.all.map(side => stretches(exposed_ticks(wettest, side)))
  if exposed.all(spans => spans.is_empty()) { return false }

  // The tank may be empty at those ticks. That goes by the lags, and not by the wind.
  (shortest, longest) = (range.shortest_lag(), range.longest_lag())
  for opening in shortest.opening..=longest.opening {
    for closing in reverse shortest.closing..=longest.closing {
      if sprays_at(mission.flown_in(mission.wind, Lag { opening, closing }), exposed) {
        return true
      }
    }
  }

  false
}

// The ticks at which a valve is open, with some flow, and some wind would bring a buffer into
// reach.
fn exposed_ticks(mission: Mission, side: Side) -> List<Bool> {
  claim result.size == mission.flight.poses.size
  claim every tick, pose in mission.flight.poses {
    result[tick]
      == (is_spraying(mission.commands(side), mission.lag, tick)
        and mission.liquid_per_tick(tick) > 0
        and is_exposed(pose, side, :as_drawn, mission.plan))
  }

  is_open = List.filled_by(
    mission.flight.ticks(),
    tick => mission.is_open(side, tick) and mission.liquid_per_tick(tick) > 0,
  )
  exposures(mission.flight, side, is_open, :as_drawn, mission.scene())
}

// `ticks` has some stretches for each side.
fn sprays_at(take mission: Mission, ticks: [List<Span>]) -> Bool {
  var run = Run(mission)
  for side in Side.all {
    for span in ticks[Int(side)] {
      run.advance_to(span.to)
      if run.sprayed(side).any(it => it.from < span.to and span.from < it.to) { return true }
    }
  }

  false
}
