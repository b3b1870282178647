// A plan that's ready to fly: the land is surveyed, and every switch has its time.
import ./curve { FlowCurve, value_at }
import ./flight { Flight, Pose, fly }
import ./land { Land, survey }
import ./plan { Plan, Timing }
import ./spans { Span, stretches }
import ./spray { Side, footprint }
import ./valve { is_spraying, suggest, tick_ms }

pub type Mission {
  pub readonly plan: Plan,
  pub readonly timing: Timing,
  pub readonly land: Land,
  pub readonly flight: Flight,
  left: List<Span>,
  right: List<Span>,
}
  // With the suggested times, a nozzle only ever sprays when none of it can reach a buffer strip.
  claim if @timing == :suggested {
    keeps_clear(@left, :left, @plan, @land, @flight)
      and keeps_clear(@right, :right, @plan, @land, @flight)
  }
  claim every cell: land.Cell {
    (@land.zone(cell) == :buffer) == @plan.strips.any(strip => strip.touches(cell))
  }
  claim every cell: land.Cell {
    (@land.zone(cell) == :field)
      == (@land.zone(cell) != :buffer and land.middle_of(cell).is_inside(@plan.outline))
  }

spec fn keeps_clear(commands: [Span], side: Side, plan: Plan, land: Land, flight: Flight) -> Bool {
  every tick, pose in flight.poses {
    if is_spraying(commands, plan.lag, tick) { is_clear(pose, side, plan, land) }
  }
}

pub fn Mission.new(plan: Plan, timing: Timing) -> Mission {
  claim result.plan == plan and result.timing == timing

  land = survey(plan.outline, plan.strips)
  flight = fly(plan.route, plan.speed, plan.lag.closing)
  (left, right) = match timing {
    :drawn => (drawn_commands(:left, plan, flight), drawn_commands(:right, plan, flight))
    :suggested =>
      (safe_commands(:left, plan, land, flight), safe_commands(:right, plan, land, flight))
  }

  Mission { plan, timing, land, flight, left, right }
}

// These send each switch at the moment that it's drawn, so the spray comes late.
pub fn drawn_commands(side: Side, plan: Plan, flight: Flight) -> List<Span> {
  stretches(flight.poses.map(pose => is_wanted(pose, side, plan, flight)))
}

fn safe_commands(side: Side, plan: Plan, land: Land, flight: Flight) -> List<Span> {
  claim keeps_clear(result, side, plan, land, flight)

  allowed = flight.poses.map(
    pose => is_wanted(pose, side, plan, flight) and is_clear(pose, side, plan, land)
  )
  suggest(allowed, plan.lag)
}

fn is_wanted(pose: Pose, side: Side, plan: Plan, flight: Flight) -> Bool {
  pose.along < flight.length and plan.bursts(side).any(burst => burst.has(pose.along))
}

// A drop that's off the map is judged by the nearest cell, since a strip can hang over the edge.
fn is_clear(pose: Pose, side: Side, plan: Plan, land: Land) -> Bool {
  footprint(pose, side, plan.boom, plan.wind).all(drop => land.zone(drop.cell) != :buffer)
}

pub fn Mission.commands(self, side: Side) -> [Span] {
  match side {
    :left => @left
    :right => @right
  }
}

// A flight is resumed one opening lag before its spray restarts, with its valves shut. So it
// doesn't get the last of a burst whose "off" had been sent by then.
pub fn Mission.is_open(self, side: Side, tick: Int, restarted_at: Int = 0) -> Bool {
  claim if result { is_spraying(@commands(side), @plan.lag, tick) }

  resumed_at = restarted_at - @plan.lag.opening
  @commands(side).any(command => command.to > resumed_at and @plan.lag.sprays(command, tick))
}

pub fn Mission.reaches_buffer(self, side: Side, tick: Int) -> Bool {
  not is_clear(@flight.poses[tick], side, @plan, @land)
}

// The microliters that an open nozzle lets out in one tick. A hundredth of a liter is 10,000.
pub fn Mission.liquid_per_tick(self, tick: Int) -> u16 {
  u16((value_at(@plan.flow, @flight.along_at(tick)) * 10_000 * tick_ms + 30_000) / 60_000)
}
