// Where to take up the flight again after a refill.
import ./flight { Pose }
import ./mission { Mission }
import ./promises { is_safe }
import ./run { Run, microliters_per_liter }
import ./spray { Side }
import ./switches { Switch, is_still_on, lists, own_off_stops_it, switches_of }
import ./valve { Lag, is_spraying, is_spraying_after }

// The drone rejoins its path at `resume`, switches on the nozzles in `sides`, and goes on with the
// rest of its switches. That's early by the opening lag, so the spray starts again at `restart`.
pub data Refill {
  restart_tick: Int,
  restart: Pose,
  resume_tick: Int,
  resume: Pose,
  sides: List<Side>,
}

// A mark is on the flight, and names just the nozzles that will be spraying one opening lag later.
spec fn Refill.is_mark_for(self, mission: Mission) -> Bool {
  0 <= @resume_tick
    and @resume_tick + mission.lag.opening == @restart_tick
    and @restart_tick < mission.flight.poses.size
    and identical(@resume, mission.flight.poses[@resume_tick])
    and identical(@restart, mission.flight.poses[@restart_tick])
    and every side: Side {
      @sides.has(side)
        == is_spraying_after(@restart_tick, mission.commands(side), mission.lag, @restart_tick)
    }
}

pub fn refills_of(run: Run) -> List<Refill> {
  claim result.size == run.refills.size
  claim every i, refill in result {
    refill.restart_tick == run.refills[i]
      and refill.is_mark_for(run.mission)
      and not refill.sides.is_empty()
  }

  run.refills.map(tick => refill_at(run.mission, tick))
}

// A flight with no refills may still have run dry, too near the end of a burst to resume.
pub fn is_one_tank_enough(mission: Mission) -> Bool {
  var needed = 0
  for tick in 0..mission.flight.ticks() {
    needed += Side.all.count(side => mission.is_open(side, tick)) * mission.liquid_per_tick(tick)
  }

  needed <= mission.plan.tank * microliters_per_liter
}

pub fn refill_at(mission: Mission, restart_tick: Int) -> Refill {
  // No valve has opened before its lag is up, so no spray restarts any sooner.
  require mission.lag.opening <= restart_tick < mission.flight.poses.size
  claim result.resume_tick + mission.lag.opening == restart_tick
  claim result.is_mark_for(mission)

  // With the suggested times, she's never told to switch on a nozzle that would open over a buffer.
  claim if mission.timing == :suggested {
    every side in result.sides {
      is_safe(restart_tick, side, mission.plan, mission.longest)
        and (mission.lag != mission.plan.lag or mission.may_spray(side, restart_tick))
    }
  }

  prove every side: Side {
    if mission.timing == :suggested
        and is_spraying(mission.commands(side), mission.lag, restart_tick) {
      is_safe(restart_tick, side, mission.plan, mission.longest)
    }
  } by {
    mission.is_safe_in(mission.lag, side, restart_tick)
  }

  resume_tick = restart_tick - mission.lag.opening
  Refill {
    restart_tick,
    restart: mission.flight.poses[restart_tick],
    resume_tick,
    resume: mission.flight.poses[resume_tick],
    sides: Side.all.filter(side => mission.is_open(side, restart_tick, restarted_at: restart_tick)),
  }
}

// How the directions name the nozzles to switch on.
pub fn Refill.nozzles(self) -> Str {
  require not @sides.is_empty()
  claim (result is "both nozzles" | "the left nozzle") == @sides.has(:left)
  claim (result is "both nozzles" | "the right nozzle") == @sides.has(:right)

  if not @sides.has(:right) { return "the left nozzle" }
  if @sides.has(:left) { "both nozzles" } else { "the right nozzle" }
}

// Whether a nozzle sprays at a tick, if she does what the mark says and then the rest of the list.
spec fn Refill.sprays(self, switches: [Switch], side: Side, lag: Lag, tick: Int) -> Bool {
  (@sides.has(side) and is_still_on(switches, side, @resume_tick, lag, tick))
    or any on in switches {
      on.side == side
        and on.is_on
        and on.sent > @resume_tick
        and is_still_on(switches, side, on.sent, lag, tick)
    }
}

// This is about what she flies: any of a suggested flight's marks, together with its list.
pub proof fn resuming_is_safe(
  run: Run,
  refill: Refill,
  switches: List<Switch>,
  side: Side,
  tick: Int,
) {
  require run.mission.timing == :suggested
  require refills_of(run) returns _, refills_of(run).any(mark => identical(mark, refill))
  require switches_of(run.mission) returns _, switches_of(run.mission) == switches

  spec is_sprayed = refill.sprays(switches, side, run.mission.lag, tick)

  // None of its spray reaches a buffer, or comes before the place where it's said to start.
  claim if is_sprayed {
    is_safe(tick, side, run.mission.plan, run.mission.longest) and tick >= refill.restart_tick
  }

  claim if is_sprayed and run.mission.lag == run.mission.plan.lag {
    run.mission.may_spray(side, tick)
  }

  // It gives all the spray that the page paints from there on.
  claim if tick >= refill.restart_tick and run.has_sprayed(side, tick) { is_sprayed }

  // The same mark and list are safe with any other lags from the range, in any of its winds.
  claim every lag: Lag {
    if run.mission.plan.range().has_lag(lag) and refill.sprays(switches, side, lag, tick) {
      is_safe(tick, side, run.mission.plan, run.mission.longest)
    }
  }

  mark_resumes_commands(refill, run.mission, switches, side, tick)
  prove every lag: Lag {
    if run.mission.plan.range().has_lag(lag) and refill.sprays(switches, side, lag, tick) {
      is_safe(tick, side, run.mission.plan, run.mission.longest)
    }
  } by {
    mark_adds_no_spray(refill, run.mission, switches, side, lag, tick)
    run.mission.is_safe_in(lag, side, tick)
  }
}

// A mark switches a nozzle on no sooner than the list did, so it can't spray any sooner either.
proof fn mark_adds_no_spray(
  refill: Refill,
  mission: Mission,
  switches: [Switch],
  side: Side,
  lag: Lag,
  tick: Int,
) {
  require refill.is_mark_for(mission), lists(switches, side, mission.commands(side))
  require refill.sprays(switches, side, lag, tick)
  claim is_spraying(mission.commands(side), lag, tick)

  // The mark falls within a command, whose own "off" still stops the spray.
  own_off_stops_it(switches, side, mission.commands(side), lag)
}

proof fn mark_resumes_commands(
  refill: Refill,
  mission: Mission,
  switches: [Switch],
  side: Side,
  tick: Int,
) {
  require refill.is_mark_for(mission), lists(switches, side, mission.commands(side))
  claim refill.sprays(switches, side, mission.lag, tick)
    == (tick >= refill.restart_tick
      and is_spraying_after(refill.restart_tick, mission.commands(side), mission.lag, tick))

  own_off_stops_it(switches, side, mission.commands(side), mission.lag)
}
