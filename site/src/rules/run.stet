// A mission that has been flown up to some tick.
import ./ground { Ground }
import ./land { Cell }
import ./mission { Mission }
import ./spans { Span, add_moment }
import ./spray { Side, footprint }

pub const microliters_per_liter = 1_000_000

pub type Run {
  pub readonly mission: Frozen<Mission>,
  pub readonly tick: Int,
  pub readonly ground: Ground,
  pub readonly tank: Int,
  pub readonly loaded: Int,
  // The ticks at which the spray started again with a new load.
  pub readonly refills: List<Int>,
  sprays: List<List<Span>>,
}
  claim 0 <= @tick <= @mission.flight.poses.size
  // No liquid is lost or made up, and what was loaded is a whole number of tanks.
  claim @ground.total() + @tank == @loaded
  claim @loaded == (@refills.size + 1) * @mission.plan.tank * microliters_per_liter
  claim 0 <= @tank <= @mission.plan.tank * microliters_per_liter
  // With the suggested switch times, no cell that a buffer strip touches gets any liquid.
  claim if @mission.timing == :suggested {
    every cell: Cell {
      if @mission.plan.strips.any(strip => strip.touches(cell)) { @ground.amounts[cell] == 0 }
    }
  }

pub fn Run.new(take mission: Mission) -> Run {
  load = mission.plan.tank * microliters_per_liter
  Run {
    mission: Frozen.of(mission),
    tick: 0,
    ground: Ground(),
    tank: load,
    loaded: load,
    refills: [],
    sprays: [[], []],
  }
}

pub fn Run.is_over(self) -> Bool { @tick == @mission.flight.ticks() }

// The ticks so far at which liquid has come out of a nozzle.
pub fn Run.sprayed(self, side: Side) -> [Span] { @sprays[Int(side)] }

pub fn Run.has_sprayed(self, side: Side, tick: Int) -> Bool {
  @sprayed(side).any(span => span.has(tick))
}

// Flies on until `tick`, or until the flight ends.
pub fn Run.advance_to(edit self, tick: Int) {
  claim @tick == max(old @tick, min(tick, @mission.flight.poses.size))

  while @tick < tick and not @is_over() {
    if @needs_refill() { @refill() }
    @spray(:left)
    @spray(:right)
    @tick += 1
  }
}

// An empty tank waits until there's spray that a resumed flight could really lay.
fn Run.needs_refill(self) -> Bool {
  @tank == 0
    and @mission.liquid_per_tick(@tick) > 0
    and Side.all.any(side => @mission.is_open(side, @tick, restarted_at: @tick))
}

// The trip home isn't on the timeline.
fn Run.refill(edit self) {
  require @tank == 0

  @tank = @mission.plan.tank * microliters_per_liter
  @loaded += @tank
  @refills.push(@tick)
}

fn Run.spray(edit self, side: Side) {
  require @tick < @mission.flight.poses.size

  if not @mission.is_open(side, @tick, restarted_at: @refills.last() else 0) { return }
  liquid = u16(min(Int(@mission.liquid_per_tick(@tick)), @tank))
  if liquid == 0 { return }
  pose = @mission.flight.poses[@tick]
  @tank -= liquid
  @ground.receive(liquid, footprint(pose, side, @mission.plan.boom, @mission.plan.wind))
  add_moment(edit @sprays[Int(side)], @tick)
}
