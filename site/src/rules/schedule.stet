// How a nozzle's switch times are made. promises.stet says what they have to satisfy.
import ./clearance { exposures }
import ./flight { Flight, Pose }
import ./pauses { gap_of, leave_rests, short_pauses, spaced }
import ./plan { Plan }
import ./promises {
  are_as_drawn, are_as_suggested, are_spaced, are_well_timed, is_bridged, is_clear, keeps_clear,
}
import ./scene { Scene }
import ./spans { Span, stretches, widened }
import ./spray { Side }
import ./valve { all_spray, suggest, take_turns }

pub type Schedule {
  // Each command sends "on" at its first tick, and "off" at its end.
  pub readonly commands: List<Span>,
  // The commands as they'd be with no shortest pause.
  pub readonly unspaced: List<Span>,
}
  claim take_turns(@commands)

pub fn Schedule.as_drawn(side: Side, plan: Plan, flight: Flight) -> Schedule {
  claim are_as_drawn(result.commands, side, plan, flight)

  commands = drawn_commands(side, plan, flight)
  Schedule { commands, unspaced: commands }
}

pub fn Schedule.suggested(side: Side, scene: Scene, flight: Flight) -> Schedule {
  claim are_as_suggested(result.commands, result.unspaced, side, scene.plan, flight)

  unspaced = safe_commands(side, scene, flight)
  Schedule { commands: spaced_commands(unspaced, side, scene, flight), unspaced }
}

// These send each switch at the moment that it's drawn, so the spray comes late.
pub fn drawn_commands(side: Side, plan: Plan, flight: Flight) -> List<Span> {
  claim are_as_drawn(result, side, plan, flight) and take_turns(result)

  stretches(flight.poses.map(pose => is_wanted(pose, side, plan, flight)))
}

// These send each switch early by its lag, and take no heed of the shortest pause.
pub fn safe_commands(side: Side, scene: Scene, flight: Flight) -> List<Span> {
  claim are_well_timed(result, side, scene.plan, flight)

  wanted = flight.poses.map(pose => is_wanted(pose, side, scene.plan, flight))
  suggest(only_clear(wanted, side, scene, flight), scene.plan.lag)
}

// A pause that's too short is sprayed through, but never if that could take spray to a buffer.
fn spaced_commands(unspaced: [Span], side: Side, scene: Scene, flight: Flight) -> List<Span> {
  proved require are_well_timed(unspaced, side, scene.plan, flight)
  claim keeps_clear(result, unspaced, side, scene.plan, flight)
  claim are_spaced(result, unspaced, side, scene.plan, flight)
  claim take_turns(result)
    and all_spray(result, scene.plan.lag)
    and leave_rests(result, scene.plan.shortest_pause)

  short = short_pauses(unspaced, scene.plan.shortest_pause)
  if short.is_empty() { return unspaced }
  gaps = short.map(i => gap_of(i, unspaced, scene.plan.lag))
  wanted = List.filled_by(flight.ticks(), tick => gaps.any(gap => gap.has(tick)))
  clear = only_clear(wanted, side, scene, flight)
  bridged = short.filter(i => {
    gap = gap_of(i, unspaced, scene.plan.lag)
    not clear[gap.from..gap.to].has(false)
  })

  prove every i: Int {
    bridged.has(i) == is_bridged(i, unspaced, side, scene.plan, flight)
  }

  spaced(unspaced, scene.plan.shortest_pause, scene.plan.lag, bridged)
}

// The ticks at which spray is wanted, less those at which it has to be held off for a buffer.
fn only_clear(wanted: [Bool], side: Side, scene: Scene, flight: Flight) -> List<Bool> {
  proved require wanted.size == flight.poses.size
  claim result.size == wanted.size
  claim every tick, flag in result {
    flag == (wanted[tick] and is_clear(tick, side, scene.plan, flight))
  }

  // Spray may start this many ticks before its time, or stop this many after.
  (lag, wettest) = (scene.plan.lag, scene.plan.range().wettest_lag())
  (early, late) = (lag.opening - wettest.opening, wettest.closing - lag.closing)
  exposed = exposures(flight, side, widened(wanted, early, late), :guarded, scene)
  held_off = widened(exposed, late, early)
  List.filled_by(wanted.size, tick => wanted[tick] and not held_off[tick])
}

fn is_wanted(pose: Pose, side: Side, plan: Plan, flight: Flight) -> Bool {
  pose.along < flight.length and plan.bursts(side).any(burst => burst.has(pose.along))
}
