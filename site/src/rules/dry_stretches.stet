// The parts of the path that a nozzle misses because the tank ran dry.
import ./run { Run }
import ./spans { Span, stretches }
import ./spray { Side }
import ./valve { is_spraying }

pub data DryStretch { side: Side, ticks: Span }

// The nozzle would have let out liquid from a bottomless tank, and let out none. The tick in which
// the tank empties doesn't count.
spec fn is_missed(run: Run, side: Side, tick: Int) -> Bool {
  0 <= tick < run.tick
    and is_spraying(run.mission.commands(side), run.mission.lag, tick)
    and run.mission.liquid_per_tick(tick) > 0
    and not run.has_sprayed(side, tick)
    and not run.emptied.has(tick)
}

// Both nozzles' stretches, in the order that they start.
pub fn dry_stretches_of(run: Run) -> List<DryStretch> {
  claim every side: Side {
    every tick: Int {
      is_missed(run, side, tick) == any dry in result { dry.side == side and dry.ticks.has(tick) }
    }
  }

  claim every i in 1..result.size { result[i - 1].ticks.from <= result[i].ticks.from }

  (stretches_for(run, :left) + stretches_for(run, :right)).sorted_by(dry => dry.ticks.from)
}

fn stretches_for(run: Run, side: Side) -> List<DryStretch> {
  claim every dry in result { dry.side == side }
  claim every tick: Int {
    is_missed(run, side, tick) == any dry in result { dry.ticks.has(tick) }
  }

  missed = List.filled_by(run.tick, tick => {
    not run.has_sprayed(side, tick)
      and run.mission.is_open(side, tick)
      and run.mission.liquid_per_tick(tick) > 0
      and not run.emptied.has(tick)
  })

  stretches(missed).map(ticks => DryStretch { side, ticks })
}
