// A plan that's ready to fly: the land is surveyed, and every switch has its time.
import ./clearance { endangers, exposures, is_buffer, is_exposed, reaches_buffer }
import ./curve { FlowCurve, value_at }
import ./flight { Flight, Pose, fly, hovering_only_adds }
import ./land { Land, survey }
import ./plan { Plan, Timing }
import ./spans { Span, stretches, widened }
import ./spray { Drop, Footprint, Side, Wind, footprint }
import ./valve {
  Delay, Lag, all_spray, is_roomy, is_shifted, is_spraying, is_spraying_after, suggest, take_turns,
  tick_ms,
}

pub type Mission {
  pub readonly plan: Plan,
  pub readonly timing: Timing,
  pub readonly land: Land,
  // These are the plan's own, unless the switches are being tried in other conditions.
  pub readonly wind: Wind,
  pub readonly lag: Lag,
  pub readonly flight: Flight,
  // The flight with the longest final hover in the range. Every other is the start of it.
  pub readonly longest: Flight,
  left: List<Span>,
  right: List<Span>,
}
  // With the suggested times, a nozzle only sprays where a burst is drawn, and only where no wind
  // or lag in the range would bring a buffer strip within its reach.
  claim if @timing == :suggested {
    keeps_clear(@left, :left, @plan, @longest) and keeps_clear(@right, :right, @plan, @longest)
  }
  // Those times don't get there by never spraying.
  claim if @timing == :suggested {
    are_on_time(@left, :left, @plan, @longest) and are_on_time(@right, :right, @plan, @longest)
  }
  claim if @timing == :suggested { all_spray(@left, @plan.lag) and all_spray(@right, @plan.lag) }
  claim if @timing == :drawn {
    are_as_drawn(@left, :left, @plan, @flight) and are_as_drawn(@right, :right, @plan, @flight)
  }
  claim take_turns(@left) and take_turns(@right)
  claim @land.is_survey_of(@plan.outline, @plan.strips)
  claim @plan.range().has_wind(@wind) and @plan.range().has_lag(@lag)
  claim fly(@plan.route, @plan.speed, longest_hover(@plan)) returns _
  claim identical(@longest, fly(@plan.route, @plan.speed, longest_hover(@plan)))
  claim @flight.is_start_of(@longest)

// This says again what is_wanted works out, so that a slip in that is caught.
spec fn is_drawn(tick: Int, side: Side, plan: Plan, flight: Flight) -> Bool {
  pose = flight.poses.get(tick) else return false
  track = if side == :left { plan.left } else { plan.right }
  pose.along < flight.length and any burst in track { burst.from <= pose.along < burst.to }
}

fn longest_hover(plan: Plan) -> Delay { plan.range().longest_lag().closing }

// No wind in the range would take a nozzle's spray to a buffer at this tick.
pub spec fn is_safe(tick: Int, side: Side, plan: Plan, flight: Flight) -> Bool {
  pose = flight.poses.get(tick) else return true
  not is_exposed(pose, side, :guarded, plan)
}

// A burst is drawn at this tick, and its spray would be safe however early or late the valve was.
pub spec fn may_spray(tick: Int, side: Side, plan: Plan, flight: Flight) -> Bool {
  steps = plan.margins.lag_steps
  is_drawn(tick, side, plan, flight)
    and every other in tick - min(steps, plan.lag.opening)..=tick + steps {
      is_safe(other, side, plan, flight)
    }
}

spec fn keeps_clear(commands: [Span], side: Side, plan: Plan, flight: Flight) -> Bool {
  every tick: Int {
    if is_spraying(commands, plan.lag, tick) { may_spray(tick, side, plan, flight) }
  }
}

// With any lags from the range, each tick of spray is safe in all of the range's winds.
pub proof fn Mission.is_safe_in(self, lag: Lag, side: Side, tick: Int) {
  require @timing == :suggested, @plan.range().has_lag(lag), is_spraying(@commands(side), lag, tick)
  claim is_safe(tick, side, @plan, @longest)

  // It's within the margin of a tick at which the same command sprays with the set lags.
  if @commands(side).first_where(it => it.from + lag.opening <= tick < it.to + lag.closing)
        is some(command)
      and 0 <= tick < @longest.poses.size {
    planned = min(max(tick, command.from + @plan.lag.opening), command.to + @plan.lag.closing - 1)
    prove is_spraying(@commands(side), @plan.lag, planned)
    prove may_spray(planned, side, @plan, @longest)
  }
}

// Wherever there's room, both switches of a stretch go early by exactly their lags.
spec fn are_on_time(commands: [Span], side: Side, plan: Plan, flight: Flight) -> Bool {
  every stretch: Span {
    if is_roomy(stretch, plan.lag, tick => may_spray(tick, side, plan, flight)) {
      commands.any(command => is_shifted(command, stretch, plan.lag))
    }
  }
}

spec fn are_as_drawn(commands: [Span], side: Side, plan: Plan, flight: Flight) -> Bool {
  every tick: Int {
    commands.any(command => command.has(tick)) == is_drawn(tick, side, plan, flight)
  }
}

pub fn Mission.new(plan: Plan, timing: Timing) -> Mission {
  claim result.plan == plan and result.timing == timing
  claim result.wind == plan.wind and result.lag == plan.lag
  claim identical(result.flight, fly(plan.route, plan.speed, plan.lag.closing))

  land = survey(plan.outline, plan.strips)
  flight = fly(plan.route, plan.speed, plan.lag.closing)
  longest = fly(plan.route, plan.speed, longest_hover(plan))
  (left, right) = match timing {
    :drawn => (drawn_commands(:left, plan, flight), drawn_commands(:right, plan, flight))
    :suggested =>
      (safe_commands(:left, plan, land, longest), safe_commands(:right, plan, land, longest))
  }

  proof hovering_only_adds(plan.route, plan.speed, plan.lag.closing, longest_hover(plan))
  proof plan.range().has_steps(0, 0)
  Mission { plan, timing, land, wind: plan.wind, lag: plan.lag, flight, longest, left, right }
}

// The same switches, flown in other conditions from the plan's range.
pub fn Mission.flown_in(self, wind: Wind, lag: Lag) -> Mission {
  proved require @plan.range().has_wind(wind), @plan.range().has_lag(lag)
  claim result.plan == @plan and result.timing == @timing
  claim result.wind == wind and result.lag == lag
  claim identical(result.flight, fly(@plan.route, @plan.speed, lag.closing))
  claim every side: Side { result.commands(side) == @commands(side) }

  flight = fly(@plan.route, @plan.speed, lag.closing)
  proof hovering_only_adds(@plan.route, @plan.speed, lag.closing, longest_hover(@plan))

  Mission { ..self, wind, lag, flight }
}

// These send each switch at the moment that it's drawn, so the spray comes late.
pub fn drawn_commands(side: Side, plan: Plan, flight: Flight) -> List<Span> {
  claim are_as_drawn(result, side, plan, flight) and take_turns(result)

  stretches(flight.poses.map(pose => is_wanted(pose, side, plan, flight)))
}

fn safe_commands(side: Side, plan: Plan, land: Land, flight: Flight) -> List<Span> {
  proved require land.is_survey_of(plan.outline, plan.strips)
  claim keeps_clear(result, side, plan, flight)
  claim are_on_time(result, side, plan, flight)
  claim take_turns(result) and all_spray(result, plan.lag)

  // Spray may start this many ticks before its time, or stop this many after.
  wettest = plan.range().wettest_lag()
  (early, late) = (plan.lag.opening - wettest.opening, wettest.closing - plan.lag.closing)
  wanted = flight.poses.map(pose => is_wanted(pose, side, plan, flight))
  exposed = exposures(flight, side, widened(wanted, early, late), :guarded, plan, land)
  held_off = widened(exposed, late, early)
  suggest(List.filled_by(wanted.size, tick => wanted[tick] and not held_off[tick]), plan.lag)
}

fn is_wanted(pose: Pose, side: Side, plan: Plan, flight: Flight) -> Bool {
  pose.along < flight.length and plan.bursts(side).any(burst => burst.has(pose.along))
}

pub fn Mission.commands(self, side: Side) -> [Span] {
  match side {
    :left => @left
    :right => @right
  }
}

// The commands that would be suggested if the plan had no margins.
pub fn Mission.commands_without_margins(self, side: Side) -> List<Span> {
  require @timing == :suggested

  if @plan.margins.are_zero() { return @commands(side) }
  safe_commands(side, @plan.without_margins(), @land, @longest)
}

// A flight is resumed one opening lag before its spray restarts, with its valves shut. So it
// doesn't get the last of a burst whose "off" had been sent by then.
pub fn Mission.is_open(self, side: Side, tick: Int, restarted_at: Int = 0) -> Bool {
  claim if result { is_spraying(@commands(side), @lag, tick) }
  claim result == is_spraying_after(restarted_at, @commands(side), @lag, tick)

  resumed_at = restarted_at - @lag.opening
  @commands(side).any(command => command.to > resumed_at and @lag.sprays(command, tick))
}

// Whether a nozzle would be held off at a tick for the sake of a buffer, even with no margins.
pub fn Mission.is_held_off(self, side: Side, tick: Int) -> Bool {
  reaches_buffer(@flight.poses[tick], side, @plan.wind, :guarded, @plan, @land)
}

pub fn Mission.drops_at(self, side: Side, tick: Int) -> Footprint {
  claim if @timing == :suggested and is_spraying(@commands(side), @lag, tick) {
    every drop in result {
      not @is_in_buffer(drop)
        and (drop.off_map is not none or not @plan.strips.any(strip => strip.touches(drop.cell)))
    }
  }

  prove if @timing == :suggested and is_spraying(@commands(side), @lag, tick) {
    is_safe(tick, side, @plan, @longest)
  } by {
    @is_safe_in(@lag, side, tick)
  }

  prove if @timing == :suggested
      and is_spraying(@commands(side), @lag, tick)
      and 0 <= tick < @flight.poses.size {
    not endangers(@flight.poses[tick], side, @wind, :guarded, @plan)
  }

  footprint(@flight.poses[tick], side, @plan.boom, @wind)
}

pub fn Mission.is_in_buffer(self, drop: Drop) -> Bool { is_buffer(drop.square(), @plan, @land) }

pub fn Mission.has_buffer_in_reach(self, side: Side, tick: Int) -> Bool {
  reaches_buffer(@flight.poses[tick], side, @wind, :as_drawn, @plan, @land)
}

// The microliters that an open nozzle lets out in one tick. A hundredth of a liter is 10,000.
pub fn Mission.liquid_per_tick(self, tick: Int) -> u16 {
  u16((value_at(@plan.flow, @flight.along_at(tick)) * 10_000 * tick_ms + 30_000) / 60_000)
}
