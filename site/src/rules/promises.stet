// What a nozzle's switch times have to satisfy. These words are only for claims, and share no code
// with schedule.stet, which makes the times.
import ./danger { is_exposed }
import ./flight { Flight }
import ./pauses { is_short, is_spacing, leave_rests }
import ./plan { Plan }
import ./spans { Span }
import ./spray { Side }
import ./valve { all_spray, is_roomy, is_shifted, is_spraying, take_turns }

// All that's promised of the suggested times. `unspaced` are those with no shortest pause.
pub spec fn are_as_suggested(
  commands: [Span],
  unspaced: [Span],
  side: Side,
  plan: Plan,
  flight: Flight,
) -> Bool {
  // A nozzle only sprays where a burst is drawn or a pause is too short, and only where no wind or
  // lag in the range would bring a buffer strip within its reach.
  keeps_clear(commands, unspaced, side, plan, flight)
    // It's never switched on again sooner than the shortest pause after an "off".
    and leave_rests(commands, plan.shortest_pause)
    // The times don't get there by never spraying.
    and are_well_timed(unspaced, side, plan, flight)
    // The shortest pause changes them no more than it has to.
    and are_spaced(commands, unspaced, side, plan, flight)
    and all_spray(commands, plan.lag)
}

// This says again what `is_wanted` in schedule.stet works out, so that a slip in that is caught.
spec fn is_drawn(tick: Int, side: Side, plan: Plan, flight: Flight) -> Bool {
  pose = flight.poses.get(tick) else return false
  track = if side == :left { plan.left } else { plan.right }
  pose.along < flight.length and any burst in track { burst.from <= pose.along < burst.to }
}

// No wind in the range would take a nozzle's spray to a buffer at this tick.
pub spec fn is_safe(tick: Int, side: Side, plan: Plan, flight: Flight) -> Bool {
  pose = flight.poses.get(tick) else return true
  not is_exposed(pose, side, :guarded, plan)
}

// Spray that's due at this tick would be safe however early or late the valve was.
pub spec fn is_clear(tick: Int, side: Side, plan: Plan, flight: Flight) -> Bool {
  steps = plan.margins.lag_steps
  every other in tick - min(steps, plan.lag.opening)..=tick + steps {
    is_safe(other, side, plan, flight)
  }
}

spec fn is_drawn_and_clear(tick: Int, side: Side, plan: Plan, flight: Flight) -> Bool {
  is_drawn(tick, side, plan, flight) and is_clear(tick, side, plan, flight)
}

spec fn is_in_short_pause(tick: Int, unspaced: [Span], plan: Plan) -> Bool {
  any i in 1..unspaced.size {
    is_short(i, unspaced, plan.shortest_pause)
      and unspaced[i - 1].to + plan.lag.closing <= tick < unspaced[i].from + plan.lag.opening
  }
}

// Spray is called for at this tick, by a burst or by a pause that's too short, and is clear.
pub spec fn may_spray(tick: Int, unspaced: [Span], side: Side, plan: Plan, flight: Flight) -> Bool {
  (is_drawn(tick, side, plan, flight) or is_in_short_pause(tick, unspaced, plan))
    and is_clear(tick, side, plan, flight)
}

pub spec fn keeps_clear(
  commands: [Span],
  unspaced: [Span],
  side: Side,
  plan: Plan,
  flight: Flight,
) -> Bool {
  every tick: Int {
    if is_spraying(commands, plan.lag, tick) { may_spray(tick, unspaced, side, plan, flight) }
  }
}

// These are the times with no shortest pause. They spray only where that's drawn and clear.
pub spec fn are_well_timed(commands: [Span], side: Side, plan: Plan, flight: Flight) -> Bool {
  take_turns(commands)
    and all_spray(commands, plan.lag)
    and are_on_time(commands, side, plan, flight)
    and every tick: Int {
      if is_spraying(commands, plan.lag, tick) { is_drawn_and_clear(tick, side, plan, flight) }
    }
}

// Wherever there's room, both switches of a stretch go early by exactly their lags.
spec fn are_on_time(commands: [Span], side: Side, plan: Plan, flight: Flight) -> Bool {
  every stretch: Span {
    if is_roomy(stretch, plan.lag, tick => is_drawn_and_clear(tick, side, plan, flight)) {
      commands.any(command => is_shifted(command, stretch, plan.lag))
    }
  }
}

// Pause `i` is too short, and spray would be clear all the way through it.
pub spec fn is_bridged(i: Int, unspaced: [Span], side: Side, plan: Plan, flight: Flight) -> Bool {
  is_short(i, unspaced, plan.shortest_pause)
    and every tick in unspaced[i - 1].to + plan.lag.closing..unspaced[i].from + plan.lag.opening {
      is_clear(tick, side, plan, flight)
    }
}

pub spec fn are_spaced(
  commands: [Span],
  unspaced: [Span],
  side: Side,
  plan: Plan,
  flight: Flight,
) -> Bool {
  is_spacing(
    commands,
    unspaced,
    plan.shortest_pause,
    plan.lag,
    i => is_bridged(i, unspaced, side, plan, flight),
  )
}

pub spec fn are_as_drawn(commands: [Span], side: Side, plan: Plan, flight: Flight) -> Bool {
  every tick: Int {
    commands.any(command => command.has(tick)) == is_drawn(tick, side, plan, flight)
  }
}
