// A plan that's ready to fly: the land is surveyed, and every switch has its time.
import ./clearance { exposures }
import ./curve { FlowCurve, value_at }
import ./danger { endangers, is_exposed }
import ./flight { Flight, Pose, fly, hovering_only_adds }
import ./land { Land, survey }
import ./pauses { gap_of, is_short, is_spacing, leave_rests, short_pauses, spaced }
import ./plan { Plan, Timing }
import ./scene { Scene }
import ./spans { Span, stretches, widened }
import ./spray { Drop, Footprint, Side, Wind, footprint }
import ./valve {
  Delay, Lag, all_spray, is_roomy, is_shifted, is_spraying, is_spraying_after, suggest, take_turns,
  tick_ms,
}

pub type Mission {
  pub readonly plan: Plan,
  pub readonly timing: Timing,
  pub readonly land: Land,
  // These are the plan's own, unless the switches are being tried in other conditions.
  pub readonly wind: Wind,
  pub readonly lag: Lag,
  pub readonly flight: Flight,
  // The flight with the longest final hover in the range. Every other is the start of it.
  pub readonly longest: Flight,
  left: List<Span>,
  right: List<Span>,
  // The commands as they'd be with no shortest pause.
  unspaced_left: List<Span>,
  unspaced_right: List<Span>,
}
  // With the suggested times, a nozzle only sprays where a burst is drawn or a pause is too short,
  // and only where no wind or lag in the range would bring a buffer strip within its reach.
  claim if @timing == :suggested {
    keeps_clear(@left, @unspaced_left, :left, @plan, @longest)
      and keeps_clear(@right, @unspaced_right, :right, @plan, @longest)
  }
  // It's never switched on again sooner than the shortest pause after an "off".
  claim if @timing == :suggested {
    leave_rests(@left, @plan.shortest_pause) and leave_rests(@right, @plan.shortest_pause)
  }
  // Those times don't get there by never spraying.
  claim if @timing == :suggested {
    are_well_timed(@unspaced_left, :left, @plan, @longest)
      and are_well_timed(@unspaced_right, :right, @plan, @longest)
  }
  // The shortest pause changes them no more than it has to.
  claim if @timing == :suggested {
    are_spaced(@left, @unspaced_left, :left, @plan, @longest)
      and are_spaced(@right, @unspaced_right, :right, @plan, @longest)
  }
  claim if @timing == :suggested { all_spray(@left, @plan.lag) and all_spray(@right, @plan.lag) }
  claim if @timing == :drawn {
    are_as_drawn(@left, :left, @plan, @flight) and are_as_drawn(@right, :right, @plan, @flight)
  }
  claim take_turns(@left) and take_turns(@right)
  claim @land.is_survey_of(@plan.outline, @plan.strips)
  claim @plan.range().has_wind(@wind) and @plan.range().has_lag(@lag)
  claim fly(@plan.route, @plan.speed, longest_hover(@plan)) returns _
  claim identical(@longest, fly(@plan.route, @plan.speed, longest_hover(@plan)))
  claim @flight.is_start_of(@longest)

// This says again what is_wanted works out, so that a slip in that is caught.
spec fn is_drawn(tick: Int, side: Side, plan: Plan, flight: Flight) -> Bool {
  pose = flight.poses.get(tick) else return false
  track = if side == :left { plan.left } else { plan.right }
  pose.along < flight.length and any burst in track { burst.from <= pose.along < burst.to }
}

fn longest_hover(plan: Plan) -> Delay { plan.range().longest_lag().closing }

// No wind in the range would take a nozzle's spray to a buffer at this tick.
pub spec fn is_safe(tick: Int, side: Side, plan: Plan, flight: Flight) -> Bool {
  pose = flight.poses.get(tick) else return true
  not is_exposed(pose, side, :guarded, plan)
}

// Spray that's due at this tick would be safe however early or late the valve was.
spec fn is_clear(tick: Int, side: Side, plan: Plan, flight: Flight) -> Bool {
  steps = plan.margins.lag_steps
  every other in tick - min(steps, plan.lag.opening)..=tick + steps {
    is_safe(other, side, plan, flight)
  }
}

spec fn is_drawn_and_clear(tick: Int, side: Side, plan: Plan, flight: Flight) -> Bool {
  is_drawn(tick, side, plan, flight) and is_clear(tick, side, plan, flight)
}

spec fn is_in_short_pause(tick: Int, unspaced: [Span], plan: Plan) -> Bool {
  any i in 1..unspaced.size {
    is_short(i, unspaced, plan.shortest_pause)
      and unspaced[i - 1].to + plan.lag.closing <= tick < unspaced[i].from + plan.lag.opening
  }
}

// Spray is called for at this tick, by a burst or by a pause that's too short, and is clear.
spec fn may_spray(tick: Int, unspaced: [Span], side: Side, plan: Plan, flight: Flight) -> Bool {
  (is_drawn(tick, side, plan, flight) or is_in_short_pause(tick, unspaced, plan))
    and is_clear(tick, side, plan, flight)
}

pub spec fn Mission.may_spray(self, side: Side, tick: Int) -> Bool {
  may_spray(tick, @unspaced(side), side, @plan, @longest)
}

spec fn keeps_clear(
  commands: [Span],
  unspaced: [Span],
  side: Side,
  plan: Plan,
  flight: Flight,
) -> Bool {
  every tick: Int {
    if is_spraying(commands, plan.lag, tick) { may_spray(tick, unspaced, side, plan, flight) }
  }
}

// With any lags from the range, each tick of spray is safe in all of the range's winds.
pub proof fn Mission.is_safe_in(self, lag: Lag, side: Side, tick: Int) {
  require @timing == :suggested, @plan.range().has_lag(lag), is_spraying(@commands(side), lag, tick)
  claim is_safe(tick, side, @plan, @longest)

  // It's within the margin of a tick at which the same command sprays with the set lags.
  if @commands(side).first_where(it => it.from + lag.opening <= tick < it.to + lag.closing)
        is some(command)
      and 0 <= tick < @longest.poses.size {
    planned = min(max(tick, command.from + @plan.lag.opening), command.to + @plan.lag.closing - 1)
    prove is_spraying(@commands(side), @plan.lag, planned)
    prove is_clear(planned, side, @plan, @longest)
  }
}

// These are the times with no shortest pause. They spray only where that's drawn and clear.
spec fn are_well_timed(commands: [Span], side: Side, plan: Plan, flight: Flight) -> Bool {
  take_turns(commands)
    and all_spray(commands, plan.lag)
    and are_on_time(commands, side, plan, flight)
    and every tick: Int {
      if is_spraying(commands, plan.lag, tick) { is_drawn_and_clear(tick, side, plan, flight) }
    }
}

// Wherever there's room, both switches of a stretch go early by exactly their lags.
spec fn are_on_time(commands: [Span], side: Side, plan: Plan, flight: Flight) -> Bool {
  every stretch: Span {
    if is_roomy(stretch, plan.lag, tick => is_drawn_and_clear(tick, side, plan, flight)) {
      commands.any(command => is_shifted(command, stretch, plan.lag))
    }
  }
}

// Pause `i` is too short, and spray would be clear all the way through it.
spec fn is_bridged(i: Int, unspaced: [Span], side: Side, plan: Plan, flight: Flight) -> Bool {
  is_short(i, unspaced, plan.shortest_pause)
    and every tick in unspaced[i - 1].to + plan.lag.closing..unspaced[i].from + plan.lag.opening {
      is_clear(tick, side, plan, flight)
    }
}

spec fn are_spaced(
  commands: [Span],
  unspaced: [Span],
  side: Side,
  plan: Plan,
  flight: Flight,
) -> Bool {
  is_spacing(
    commands,
    unspaced,
    plan.shortest_pause,
    plan.lag,
    i => is_bridged(i, unspaced, side, plan, flight),
  )
}

pub spec fn are_as_drawn(commands: [Span], side: Side, plan: Plan, flight: Flight) -> Bool {
  every tick: Int {
    commands.any(command => command.has(tick)) == is_drawn(tick, side, plan, flight)
  }
}

pub fn Mission.new(plan: Plan, timing: Timing) -> Mission {
  claim result.plan == plan and result.timing == timing
  claim result.wind == plan.wind and result.lag == plan.lag
  claim identical(result.flight, fly(plan.route, plan.speed, plan.lag.closing))

  land = survey(plan.outline, plan.strips)
  flight = fly(plan.route, plan.speed, plan.lag.closing)
  longest = fly(plan.route, plan.speed, longest_hover(plan))
  (unspaced_left, unspaced_right) = match timing {
    :drawn => (drawn_commands(:left, plan, flight), drawn_commands(:right, plan, flight))
    :suggested =>
      (safe_commands(:left, plan, land, longest), safe_commands(:right, plan, land, longest))
  }

  (left, right) = match timing {
    :drawn => (unspaced_left, unspaced_right)
    :suggested => (
      spaced_commands(unspaced_left, :left, plan, land, longest),
      spaced_commands(unspaced_right, :right, plan, land, longest),
    )
  }

  proof hovering_only_adds(plan.route, plan.speed, plan.lag.closing, longest_hover(plan))
  proof plan.range().has_steps(0, 0)
  Mission {
    plan,
    timing,
    land,
    wind: plan.wind,
    lag: plan.lag,
    flight,
    longest,
    left,
    right,
    unspaced_left,
    unspaced_right,
  }
}

// The same switches, flown in other conditions from the plan's range.
pub fn Mission.flown_in(self, wind: Wind, lag: Lag) -> Mission {
  proved require @plan.range().has_wind(wind), @plan.range().has_lag(lag)
  claim result.plan == @plan and result.timing == @timing
  claim result.wind == wind and result.lag == lag
  claim identical(result.flight, fly(@plan.route, @plan.speed, lag.closing))
  claim every side: Side { result.commands(side) == @commands(side) }

  flight = fly(@plan.route, @plan.speed, lag.closing)
  proof hovering_only_adds(@plan.route, @plan.speed, lag.closing, longest_hover(@plan))

  Mission { ..self, wind, lag, flight }
}

// These send each switch at the moment that it's drawn, so the spray comes late.
pub fn drawn_commands(side: Side, plan: Plan, flight: Flight) -> List<Span> {
  claim are_as_drawn(result, side, plan, flight) and take_turns(result)

  stretches(flight.poses.map(pose => is_wanted(pose, side, plan, flight)))
}

fn safe_commands(side: Side, plan: Plan, land: Land, flight: Flight) -> List<Span> {
  proved require land.is_survey_of(plan.outline, plan.strips)
  claim are_well_timed(result, side, plan, flight)

  wanted = flight.poses.map(pose => is_wanted(pose, side, plan, flight))
  suggest(only_clear(wanted, side, plan, land, flight), plan.lag)
}

// A pause that's too short is sprayed through, but never if that could take spray to a buffer.
fn spaced_commands(
  unspaced: [Span],
  side: Side,
  plan: Plan,
  land: Land,
  flight: Flight,
) -> List<Span> {
  proved require land.is_survey_of(plan.outline, plan.strips)
  proved require are_well_timed(unspaced, side, plan, flight)
  claim keeps_clear(result, unspaced, side, plan, flight)
  claim are_spaced(result, unspaced, side, plan, flight)
  claim take_turns(result)
    and all_spray(result, plan.lag)
    and leave_rests(result, plan.shortest_pause)

  short = short_pauses(unspaced, plan.shortest_pause)
  if short.is_empty() { return unspaced }
  gaps = short.map(i => gap_of(i, unspaced, plan.lag))
  wanted = List.filled_by(flight.ticks(), tick => gaps.any(gap => gap.has(tick)))
  clear = only_clear(wanted, side, plan, land, flight)
  bridged = short.filter(i => {
    gap = gap_of(i, unspaced, plan.lag)
    not clear[gap.from..gap.to].has(false)
  })

  prove every i: Int {
    bridged.has(i) == is_bridged(i, unspaced, side, plan, flight)
  }

  spaced(unspaced, plan.shortest_pause, plan.lag, bridged)
}

// The ticks at which spray is wanted, less those at which it has to be held off for a buffer.
fn only_clear(wanted: [Bool], side: Side, plan: Plan, land: Land, flight: Flight) -> List<Bool> {
  proved require land.is_survey_of(plan.outline, plan.strips), wanted.size == flight.poses.size
  claim result.size == wanted.size
  claim every tick, flag in result {
    flag == (wanted[tick] and is_clear(tick, side, plan, flight))
  }

  // Spray may start this many ticks before its time, or stop this many after.
  wettest = plan.range().wettest_lag()
  (early, late) = (plan.lag.opening - wettest.opening, wettest.closing - plan.lag.closing)
  exposed = exposures(flight, side, widened(wanted, early, late), :guarded, Scene(plan, land))
  held_off = widened(exposed, late, early)
  List.filled_by(wanted.size, tick => wanted[tick] and not held_off[tick])
}

fn is_wanted(pose: Pose, side: Side, plan: Plan, flight: Flight) -> Bool {
  pose.along < flight.length and plan.bursts(side).any(burst => burst.has(pose.along))
}

pub fn Mission.scene(self) -> Scene { Scene(@plan, @land) }

pub fn Mission.commands(self, side: Side) -> [Span] {
  match side {
    :left => @left
    :right => @right
  }
}

pub fn Mission.unspaced(self, side: Side) -> [Span] {
  match side {
    :left => @unspaced_left
    :right => @unspaced_right
  }
}

// The commands that would be suggested if the plan had no margins, and no shortest pause.
pub fn Mission.unspaced_without_margins(self, side: Side) -> List<Span> {
  require @timing == :suggested

  if @plan.margins.are_zero() { return @unspaced(side) }
  safe_commands(side, @plan.without_margins(), @land, @longest)
}

// A flight is resumed one opening lag before its spray restarts, with its valves shut. So it
// doesn't get the last of a burst whose "off" had been sent by then.
pub fn Mission.is_open(self, side: Side, tick: Int, restarted_at: Int = 0) -> Bool {
  claim if result { is_spraying(@commands(side), @lag, tick) }
  claim result == is_spraying_after(restarted_at, @commands(side), @lag, tick)

  resumed_at = restarted_at - @lag.opening
  @commands(side).any(command => command.to > resumed_at and @lag.sprays(command, tick))
}

// Whether a nozzle would be held off at a tick for the sake of a buffer, even with no margins.
pub fn Mission.is_held_off(self, side: Side, tick: Int) -> Bool {
  @scene().endangers(@flight.poses[tick], side, @plan.wind, :guarded)
}

pub fn Mission.drops_at(self, side: Side, tick: Int) -> Footprint {
  claim if @timing == :suggested and is_spraying(@commands(side), @lag, tick) {
    every drop in result {
      not @is_in_buffer(drop)
        and (drop.off_map is not none or not @plan.strips.any(strip => strip.touches(drop.cell)))
    }
  }

  prove if @timing == :suggested and is_spraying(@commands(side), @lag, tick) {
    is_safe(tick, side, @plan, @longest)
  } by {
    @is_safe_in(@lag, side, tick)
  }

  prove if @timing == :suggested
      and is_spraying(@commands(side), @lag, tick)
      and 0 <= tick < @flight.poses.size {
    not endangers(@flight.poses[tick], side, @wind, :guarded, @plan)
  }

  footprint(@flight.poses[tick], side, @plan.boom, @wind)
}

pub fn Mission.is_in_buffer(self, drop: Drop) -> Bool { @scene().is_touched(drop.square()) }

pub fn Mission.has_buffer_in_reach(self, side: Side, tick: Int) -> Bool {
  @scene().endangers(@flight.poses[tick], side, @wind, :as_drawn)
}

// The microliters that an open nozzle lets out in one tick. A hundredth of a liter is 10,000.
pub fn Mission.liquid_per_tick(self, tick: Int) -> u16 {
  u16((value_at(@plan.flow, @flight.along_at(tick)) * 10_000 * tick_ms + 30_000) / 60_000)
}
