// A mission that has been flown up to some tick.
import ./ground { Ground }
import ./land { Cell }
import ./mission { Mission }
import ./spray { Side, footprint }

pub const microliters_per_liter = 1_000_000

pub type Run {
  pub readonly mission: Frozen<Mission>,
  pub readonly tick: Int,
  pub readonly ground: Ground,
  pub readonly tank: Int,
  pub readonly loaded: Int,
  // The ticks at which the tank ran dry.
  pub readonly refills: List<Int>,
}
  claim 0 <= @tick <= @mission.flight.poses.size
  // No liquid is lost or made up, and what was loaded is a whole number of tanks.
  claim @ground.total() + @tank == @loaded
  claim @loaded == (@refills.size + 1) * @mission.plan.tank * microliters_per_liter
  claim 0 <= @tank <= @mission.plan.tank * microliters_per_liter
  // With the suggested switch times, no cell that a buffer strip touches gets any liquid.
  claim if @mission.timing == :suggested {
    every cell: Cell {
      if @mission.plan.strips.any(strip => strip.touches(cell)) { @ground.amounts[cell] == 0 }
    }
  }

pub fn Run.new(take mission: Mission) -> Run {
  load = mission.plan.tank * microliters_per_liter
  Run {
    mission: Frozen.of(mission),
    tick: 0,
    ground: Ground(),
    tank: load,
    loaded: load,
    refills: [],
  }
}

pub fn Run.is_over(self) -> Bool { @tick == @mission.flight.ticks() }

// Flies on until `tick`, or until the flight ends.
pub fn Run.advance_to(edit self, tick: Int) {
  while @tick < tick and not @is_over() {
    @spray(:left)
    @spray(:right)
    @tick += 1
  }
}

fn Run.spray(edit self, side: Side) {
  require @tick < @mission.flight.poses.size

  if not @mission.is_spraying(side, @tick) { return }
  pose = @mission.flight.poses[@tick]
  liquid = @mission.liquid_per_tick(pose)

  // The trip home isn't on the timeline, so the new load takes over just where the old one ends.
  if @tank < liquid {
    @tank += @mission.plan.tank * microliters_per_liter
    @loaded += @mission.plan.tank * microliters_per_liter
    @refills.push(@tick)
  }

  @tank -= liquid
  @ground.receive(liquid, footprint(pose, side, @mission.plan.boom, @mission.plan.wind))
}
