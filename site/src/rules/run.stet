// A mission that has been flown up to some tick.
import ./ground { Ground }
import ./land { Cell }
import ./mission { Mission }
import ./spans { Span, add_moment }
import ./spray { Side }
import ./valve { is_spraying, is_spraying_after }

pub const microliters_per_liter = 1_000_000

pub type Run {
  pub readonly mission: Frozen<Mission>,
  pub readonly tick: Int,
  pub readonly ground: Ground,
  pub readonly tank: Int,
  pub readonly loaded: Int,
  // The ticks at which the spray started again with a new load.
  pub readonly refills: List<Int>,
  // The ticks during which the tank ran dry.
  pub readonly emptied: List<Int>,
  sprays: List<List<Span>>,
}
  claim 0 <= @tick <= @mission.flight.poses.size
  // No liquid is lost or made up, and what was loaded is a whole number of tanks.
  claim @ground.total() + @tank == @loaded
  claim @loaded == (@refills.size + 1) * @mission.plan.tank * microliters_per_liter
  claim 0 <= @tank <= @mission.plan.tank * microliters_per_liter
  // With the suggested switch times, no cell that a buffer strip touches gets any liquid.
  claim if @mission.timing == :suggested {
    every cell: Cell {
      if @mission.plan.strips.any(strip => strip.touches(cell)) { @ground.amounts[cell] == 0 }
    }
  }
  claim if @mission.timing == :suggested { @ground.off_map_in_buffers == 0 }
  // The refills are in order, and at each of them there's a nozzle to switch on again.
  claim every later, restart in @refills {
    @mission.lag.opening <= restart <= @tick
      and restart < @mission.flight.poses.size
      and can_resume(@mission, restart)
      and every i in 0..later { @refills[i] <= restart }
  }
  // No spray is painted that a valve couldn't give, having started shut at every refill before it.
  claim @sprays.size == Side.all.size and every side: Side {
    every span in @sprays[Int(side)] {
      span.from < span.to <= @tick
        and every tick in span.from..span.to { is_due(@mission, @refills, side, tick) }
    }
  }

pub spec fn can_resume(mission: Mission, restart: Int) -> Bool {
  is_spraying_after(restart, mission.commands(:left), mission.lag, restart)
    or is_spraying_after(restart, mission.commands(:right), mission.lag, restart)
}

spec fn is_due(mission: Mission, refills: [Int], side: Side, tick: Int) -> Bool {
  is_spraying(mission.commands(side), mission.lag, tick) and every restart in refills {
    if restart <= tick {
      is_spraying_after(restart, mission.commands(side), mission.lag, tick)
    }
  }
}

pub fn Run.new(take mission: Mission) -> Run {
  claim identical(result.mission.value, old mission)
    and result.tick == 0
    and result.refills.is_empty()

  load = mission.plan.tank * microliters_per_liter
  Run {
    mission: Frozen.of(mission),
    tick: 0,
    ground: Ground(),
    tank: load,
    loaded: load,
    refills: [],
    emptied: [],
    sprays: [[], []],
  }
}

pub fn Run.is_over(self) -> Bool { @tick == @mission.flight.ticks() }

// The ticks so far at which liquid has come out of a nozzle.
pub fn Run.sprayed(self, side: Side) -> [Span] { @sprays[Int(side)] }

pub fn Run.has_sprayed(self, side: Side, tick: Int) -> Bool {
  @sprayed(side).any(span => span.has(tick))
}

// Flies on until `tick`, or until the flight ends.
pub fn Run.advance_to(edit self, tick: Int) {
  claim @tick == max(old @tick, min(tick, @mission.flight.poses.size))
  claim identical(@mission, old @mission)

  while @tick < tick and not @is_over() { @step() }
}

fn Run.step(edit self) {
  proved require @tick < @mission.flight.poses.size

  spec tick = old @tick
  spec flow = Int((old @mission).liquid_per_tick(tick))
  claim @tick == tick + 1 and identical(@mission, old @mission)

  // The tank is refilled just when it's empty and there's spray to lay.
  claim @refills
    == if old @tank == 0 and flow > 0 and can_resume(@mission, tick) {
      old @refills + [tick]
    } else {
      old @refills
    }

  claim @emptied == if old @tank > 0 and @tank == 0 { old @emptied + [tick] } else { old @emptied }

  // The ground gets the flow of each nozzle that's due, unless the tank runs dry first.
  claim @ground.total() == min(
    old @ground.total()
      + (if is_due(@mission, @refills, :left, tick) { flow } else { 0 })
      + (if is_due(@mission, @refills, :right, tick) { flow } else { 0 }),
    @loaded,
  )

  had_liquid = @tank > 0
  if @needs_refill() { @refill() }
  @tick += 1
  @spray(:left, @tick - 1)
  @spray(:right, @tick - 1)
  if had_liquid and @tank == 0 { @emptied.push(@tick - 1) }
}

// An empty tank waits until there's spray that a resumed flight could really lay.
fn Run.needs_refill(self) -> Bool {
  claim result
    == (@tank == 0 and @mission.liquid_per_tick(@tick) > 0 and can_resume(@mission, @tick))

  @tank == 0
    and @mission.liquid_per_tick(@tick) > 0
    and Side.all.any(side => @mission.is_open(side, @tick, restarted_at: @tick))
}

// The trip home isn't on the timeline.
fn Run.refill(edit self) {
  require @tank == 0
  proved require @tick < @mission.flight.poses.size and can_resume(@mission, @tick)

  @tank = @mission.plan.tank * microliters_per_liter
  @loaded += @tank
  @refills.push(@tick)
}

// Lays a nozzle's spray for the tick that has just been flown.
fn Run.spray(edit self, side: Side, tick: Int) {
  proved require 0 <= tick == @tick - 1 and every restart in @refills { restart <= tick }

  // A nozzle that's due to spray lets out its flow, or else all that's left, and no other does.
  claim old @tank - @tank
    == if is_due(@mission, @refills, side, tick) {
      min(Int(@mission.liquid_per_tick(tick)), old @tank)
    } else {
      0
    }

  claim if @tank < old @tank { @has_sprayed(side, tick) }

  proof last_refill_decides(@mission, @refills, side, tick)
  if not @mission.is_open(side, tick, restarted_at: @refills.last() else 0) { return }
  liquid = u16(min(Int(@mission.liquid_per_tick(tick)), @tank))
  if liquid == 0 { return }
  @tank -= liquid
  @ground.receive(liquid, @mission.drops_at(side, tick), drop => @mission.is_in_buffer(drop))
  add_moment(edit @sprays[Int(side)], tick)
}

// A later restart cuts off all that an earlier one did.
proof fn last_refill_decides(mission: Mission, refills: [Int], side: Side, tick: Int) {
  require every later, restart in refills {
    0 <= restart <= tick and every i in 0..later { refills[i] <= restart }
  }

  claim is_due(mission, refills, side, tick)
    == is_spraying_after(refills.last() else 0, mission.commands(side), mission.lag, tick)
}
