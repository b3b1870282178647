// A plan that's ready to fly, with its land surveyed and a schedule for each nozzle. It answers
// questions about any one tick of the flight, and run.stet adds those up.
import ./curve { value_at }
import ./danger { endangers }
import ./flight { Flight, fly, hovering_only_adds }
import ./land { Land, survey }
import ./plan { Plan, Timing }
import ./promises { are_as_drawn, are_as_suggested, is_clear, is_safe, may_spray }
import ./scene { Scene }
import ./schedule { Schedule }
import ./spans { Span }
import ./spray { Drop, Footprint, Side, Wind, footprint }
import ./valve { Delay, Lag, is_spraying, is_spraying_after, tick_ms }

pub type Mission {
  pub readonly plan: Plan,
  pub readonly timing: Timing,
  pub readonly land: Land,
  // These are the plan's own, unless the switches are being tried in other conditions.
  pub readonly wind: Wind,
  pub readonly lag: Lag,
  pub readonly flight: Flight,
  // The flight with the longest final hover in the range. Every other is the start of it.
  pub readonly longest: Flight,
  // There's one for each side.
  schedules: List<Schedule>,
}
  claim @schedules.size == Side.all.size
  claim every side: Side {
    schedule = @schedules[Int(side)]
    match @timing {
      :drawn => are_as_drawn(schedule.commands, side, @plan, @flight)
      :suggested => are_as_suggested(schedule.commands, schedule.unspaced, side, @plan, @longest)
    }
  }
  claim @land.is_survey_of(@plan.outline, @plan.strips)
  claim @plan.range().has_wind(@wind) and @plan.range().has_lag(@lag)
  claim fly(@plan.route, @plan.speed, longest_hover(@plan)) returns _
  claim identical(@longest, fly(@plan.route, @plan.speed, longest_hover(@plan)))
  claim @flight.is_start_of(@longest)

fn longest_hover(plan: Plan) -> Delay { plan.range().longest_lag().closing }

pub fn Mission.new(plan: Plan, timing: Timing) -> Mission {
  claim result.plan == plan and result.timing == timing
  claim result.wind == plan.wind and result.lag == plan.lag
  claim identical(result.flight, fly(plan.route, plan.speed, plan.lag.closing))

  land = survey(plan.outline, plan.strips)
  flight = fly(plan.route, plan.speed, plan.lag.closing)
  longest = fly(plan.route, plan.speed, longest_hover(plan))
  schedules = Side.all.map(side => match timing {
    :drawn => Schedule.as_drawn(side, plan, flight)
    :suggested => Schedule.suggested(side, Scene(plan, land), longest)
  })

  proof hovering_only_adds(plan.route, plan.speed, plan.lag.closing, longest_hover(plan))
  proof plan.range().has_steps(0, 0)
  Mission { plan, timing, land, wind: plan.wind, lag: plan.lag, flight, longest, schedules }
}

// The same switches, flown in other conditions from the plan's range.
pub fn Mission.flown_in(self, wind: Wind, lag: Lag) -> Mission {
  proved require @plan.range().has_wind(wind), @plan.range().has_lag(lag)
  claim result.plan == @plan and result.timing == @timing
  claim result.wind == wind and result.lag == lag
  claim identical(result.flight, fly(@plan.route, @plan.speed, lag.closing))
  claim every side: Side { result.commands(side) == @commands(side) }

  flight = fly(@plan.route, @plan.speed, lag.closing)
  proof hovering_only_adds(@plan.route, @plan.speed, lag.closing, longest_hover(@plan))

  Mission { ..self, wind, lag, flight }
}

pub fn Mission.scene(self) -> Scene { Scene(@plan, @land) }

pub fn Mission.commands(self, side: Side) -> [Span] { @schedules[Int(side)].commands }

pub fn Mission.unspaced(self, side: Side) -> [Span] { @schedules[Int(side)].unspaced }

// A flight is resumed one opening lag before its spray restarts, with its valves shut. So it
// doesn't get the last of a burst whose "off" had been sent by then.
pub fn Mission.is_open(self, side: Side, tick: Int, restarted_at: Int = 0) -> Bool {
  claim if result { is_spraying(@commands(side), @lag, tick) }
  claim result == is_spraying_after(restarted_at, @commands(side), @lag, tick)

  resumed_at = restarted_at - @lag.opening
  @commands(side).any(command => command.to > resumed_at and @lag.sprays(command, tick))
}

pub spec fn Mission.may_spray(self, side: Side, tick: Int) -> Bool {
  may_spray(tick, @unspaced(side), side, @plan, @longest)
}

// With any lags from the range, each tick of spray is safe in all of the range's winds.
pub proof fn Mission.is_safe_in(self, lag: Lag, side: Side, tick: Int) {
  require @timing == :suggested, @plan.range().has_lag(lag), is_spraying(@commands(side), lag, tick)
  claim is_safe(tick, side, @plan, @longest)

  // It's within the margin of a tick at which the same command sprays with the set lags.
  if @commands(side).first_where(it => it.from + lag.opening <= tick < it.to + lag.closing)
        is some(command)
      and 0 <= tick < @longest.poses.size {
    planned = min(max(tick, command.from + @plan.lag.opening), command.to + @plan.lag.closing - 1)
    prove is_spraying(@commands(side), @plan.lag, planned)
    prove is_clear(planned, side, @plan, @longest)
  }
}

pub fn Mission.drops_at(self, side: Side, tick: Int) -> Footprint {
  claim if @timing == :suggested and is_spraying(@commands(side), @lag, tick) {
    every drop in result {
      not @is_in_buffer(drop)
        and (drop.off_map is not none or not @plan.strips.any(strip => strip.touches(drop.cell)))
    }
  }

  prove if @timing == :suggested and is_spraying(@commands(side), @lag, tick) {
    is_safe(tick, side, @plan, @longest)
  } by {
    @is_safe_in(@lag, side, tick)
  }

  prove if @timing == :suggested
      and is_spraying(@commands(side), @lag, tick)
      and 0 <= tick < @flight.poses.size {
    not endangers(@flight.poses[tick], side, @wind, :guarded, @plan)
  }

  footprint(@flight.poses[tick], side, @plan.boom, @wind)
}

pub fn Mission.is_in_buffer(self, drop: Drop) -> Bool { @scene().is_touched(drop.square()) }

pub fn Mission.has_buffer_in_reach(self, side: Side, tick: Int) -> Bool {
  @scene().endangers(@flight.poses[tick], side, @wind, :as_drawn)
}

// The microliters that an open nozzle lets out in one tick. A hundredth of a liter is 10,000.
pub fn Mission.liquid_per_tick(self, tick: Int) -> u16 {
  u16((value_at(@plan.flow, @flight.along_at(tick)) * 10_000 * tick_ms + 30_000) / 60_000)
}
