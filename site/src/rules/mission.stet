// A plan that's ready to fly: the land is surveyed, and every switch has its time.
import ./curve { FlowCurve, value_at }
import ./flight { Flight, Pose, fly }
import ./land { Block, Land, Square, survey }
import ./plan { Plan, Timing }
import ./reach { is_in_reach, reach_is_within, reaches }
import ./spans { Span, stretches }
import ./spray { Drop, Footprint, Side, footprint, footprint_block }
import ./valve {
  all_spray, is_roomy, is_shifted, is_spraying, is_spraying_after, suggest, take_turns, tick_ms,
}

pub type Mission {
  pub readonly plan: Plan,
  pub readonly timing: Timing,
  pub readonly land: Land,
  pub readonly flight: Flight,
  left: List<Span>,
  right: List<Span>,
}
  // With the suggested times, a nozzle only ever sprays when no buffer strip is within its reach.
  claim if @timing == :suggested {
    keeps_clear(@left, :left, @plan, @flight) and keeps_clear(@right, :right, @plan, @flight)
  }
  // Those times don't get there by never spraying.
  claim if @timing == :suggested {
    are_on_time(@left, :left, @plan, @flight) and are_on_time(@right, :right, @plan, @flight)
  }
  claim if @timing == :suggested { all_spray(@left, @plan.lag) and all_spray(@right, @plan.lag) }
  claim if @timing == :drawn {
    are_as_drawn(@left, :left, @plan, @flight) and are_as_drawn(@right, :right, @plan, @flight)
  }
  claim take_turns(@left) and take_turns(@right)
  claim @land.is_survey_of(@plan.outline, @plan.strips)

// The next two say again what is_wanted and is_clear work out, so that a slip in those is caught.
spec fn is_drawn(tick: Int, side: Side, plan: Plan, flight: Flight) -> Bool {
  pose = flight.poses.get(tick) else return false
  track = if side == :left { plan.left } else { plan.right }
  pose.along < flight.length and any burst in track { burst.from <= pose.along < burst.to }
}

// Nothing that a strip touches is within the reach of these drops, and none lands off the map where
// the nearest cell is a buffer's.
spec fn spares_buffers(drops: [Drop], plan: Plan) -> Bool {
  opaque
  (every drop in drops { not plan.strips.any(strip => strip.touches(drop.cell)) })
    and not (plan.wind.speed > 0 and crosses_buffer(drops, plan))
}

spec fn crosses_buffer(drops: [Drop], plan: Plan) -> Bool {
  opaque
  any square: Square {
    is_touched(square, plan) and is_in_reach(square, drops.map(drop => drop.square()))
  }
}

spec fn is_touched(square: Square, plan: Plan) -> Bool {
  plan.strips.any(strip => strip.touches(square.nearest_cell()))
    and (square.is_on_map()
      or plan.strips.any(strip => strip.touches_square(square.column, square.row)))
}

// A burst is drawn at this tick of the flight, and no buffer is within the nozzle's reach.
pub spec fn may_spray(tick: Int, side: Side, plan: Plan, flight: Flight) -> Bool {
  is_drawn(tick, side, plan, flight)
    and spares_buffers(footprint(flight.poses[tick], side, plan.boom, plan.wind), plan)
}

spec fn keeps_clear(commands: [Span], side: Side, plan: Plan, flight: Flight) -> Bool {
  every tick: Int {
    if is_spraying(commands, plan.lag, tick) { may_spray(tick, side, plan, flight) }
  }
}

// Wherever there's room, both switches of a stretch go early by exactly their lags.
spec fn are_on_time(commands: [Span], side: Side, plan: Plan, flight: Flight) -> Bool {
  every stretch: Span {
    if is_roomy(stretch, plan.lag, tick => may_spray(tick, side, plan, flight)) {
      commands.any(command => is_shifted(command, stretch, plan.lag))
    }
  }
}

spec fn are_as_drawn(commands: [Span], side: Side, plan: Plan, flight: Flight) -> Bool {
  every tick: Int {
    commands.any(command => command.has(tick)) == is_drawn(tick, side, plan, flight)
  }
}

pub fn Mission.new(plan: Plan, timing: Timing) -> Mission {
  claim result.plan == plan and result.timing == timing
  claim identical(result.flight, fly(plan.route, plan.speed, plan.lag.closing))

  land = survey(plan.outline, plan.strips)
  flight = fly(plan.route, plan.speed, plan.lag.closing)
  (left, right) = match timing {
    :drawn => (drawn_commands(:left, plan, flight), drawn_commands(:right, plan, flight))
    :suggested =>
      (safe_commands(:left, plan, land, flight), safe_commands(:right, plan, land, flight))
  }

  Mission { plan, timing, land, flight, left, right }
}

// These send each switch at the moment that it's drawn, so the spray comes late.
pub fn drawn_commands(side: Side, plan: Plan, flight: Flight) -> List<Span> {
  claim are_as_drawn(result, side, plan, flight) and take_turns(result)

  stretches(flight.poses.map(pose => is_wanted(pose, side, plan, flight)))
}

fn safe_commands(side: Side, plan: Plan, land: Land, flight: Flight) -> List<Span> {
  proved require land.is_survey_of(plan.outline, plan.strips)
  claim keeps_clear(result, side, plan, flight)
  claim are_on_time(result, side, plan, flight)
  claim take_turns(result) and all_spray(result, plan.lag)

  allowed = flight.poses.map(
    pose => is_wanted(pose, side, plan, flight) and is_clear(pose, side, plan, land)
  )
  suggest(allowed, plan.lag)
}

fn is_wanted(pose: Pose, side: Side, plan: Plan, flight: Flight) -> Bool {
  pose.along < flight.length and plan.bursts(side).any(burst => burst.has(pose.along))
}

fn is_clear(pose: Pose, side: Side, plan: Plan, land: Land) -> Bool {
  proved require land.is_survey_of(plan.outline, plan.strips)
  claim result == spares_buffers(footprint(pose, side, plan.boom, plan.wind), plan)

  block = footprint_block(pose, side, plan.boom, plan.wind)
  near = land.buffers_in(block)
  proof reach_is_in_block(footprint(pose, side, plan.boom, plan.wind), block)
  if near.is_empty() { return true }

  // A drop that's off the map is judged by the nearest cell, since a real creek runs on.
  drops = footprint(pose, side, plan.boom, plan.wind)
  drops.all(drop => land.zone(drop.cell) != :buffer) and not crosses(drops, near, plan, land)
}

fn reaches_buffer(pose: Pose, side: Side, plan: Plan, land: Land) -> Bool {
  proved require land.is_survey_of(plan.outline, plan.strips)

  spec wet = footprint(pose, side, plan.boom, plan.wind)
  claim result
    == ((any drop in wet { is_touched(drop.square(), plan) })
      or (plan.wind.speed > 0 and crosses_buffer(wet, plan)))

  block = footprint_block(pose, side, plan.boom, plan.wind)
  near = land.buffers_in(block)
  proof reach_is_in_block(footprint(pose, side, plan.boom, plan.wind), block)
  if near.is_empty() { return false }
  drops = footprint(pose, side, plan.boom, plan.wind)
  drops.any(drop => is_buffer(drop.square(), plan, land)) or crosses(drops, near, plan, land)
}

fn crosses(drops: [Drop], near: [Square], plan: Plan, land: Land) -> Bool {
  // In still air all the droplets land on one patch, which has no gaps.
  plan.wind.speed > 0
    and reaches(drops.map(drop => drop.square()), near.filter(it => is_buffer(it, plan, land)))
}

proof fn reach_is_in_block(drops: [Drop], block: Block) {
  require every drop in drops { block.has(drop.square()) }
  claim every square: Square {
    if is_in_reach(square, drops.map(drop => drop.square())) { block.has(square) }
  }

  reach_is_within(block, drops.map(drop => drop.square()))
}

// A strip's ends are on the map, so one that touches a square off it touches the nearest cell too.
fn is_buffer(square: Square, plan: Plan, land: Land) -> Bool {
  land.zone(square.nearest_cell()) == :buffer
    and (square.is_on_map()
      or plan.strips.any(strip => strip.touches_square(square.column, square.row)))
}

pub fn Mission.commands(self, side: Side) -> [Span] {
  match side {
    :left => @left
    :right => @right
  }
}

// A flight is resumed one opening lag before its spray restarts, with its valves shut. So it
// doesn't get the last of a burst whose "off" had been sent by then.
pub fn Mission.is_open(self, side: Side, tick: Int, restarted_at: Int = 0) -> Bool {
  claim if result { is_spraying(@commands(side), @plan.lag, tick) }
  claim result == is_spraying_after(restarted_at, @commands(side), @plan.lag, tick)

  resumed_at = restarted_at - @plan.lag.opening
  @commands(side).any(command => command.to > resumed_at and @plan.lag.sprays(command, tick))
}

// Whether the suggested times would hold a nozzle off at a tick, for the sake of a buffer.
pub fn Mission.is_held_off(self, side: Side, tick: Int) -> Bool {
  not is_clear(@flight.poses[tick], side, @plan, @land)
}

pub fn Mission.drops_at(self, side: Side, tick: Int) -> Footprint {
  claim if @timing == :suggested and is_spraying(@commands(side), @plan.lag, tick) {
    every drop in result {
      not @is_in_buffer(drop)
        and (drop.off_map is not none or not @plan.strips.any(strip => strip.touches(drop.cell)))
    }
  }

  footprint(@flight.poses[tick], side, @plan.boom, @plan.wind)
}

pub fn Mission.is_in_buffer(self, drop: Drop) -> Bool { is_buffer(drop.square(), @plan, @land) }

pub fn Mission.has_buffer_in_reach(self, side: Side, tick: Int) -> Bool {
  reaches_buffer(@flight.poses[tick], side, @plan, @land)
}

// The microliters that an open nozzle lets out in one tick. A hundredth of a liter is 10,000.
pub fn Mission.liquid_per_tick(self, tick: Int) -> u16 {
  u16((value_at(@plan.flow, @flight.along_at(tick)) * 10_000 * tick_ms + 30_000) / 60_000)
}
