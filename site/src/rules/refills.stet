// Where to take up the flight again after a refill.
import ./flight { Pose }
import ./mission { Mission }
import ./spray { Side }

// The drone rejoins its path at `resume`, switches on the nozzles in `sides`, and goes on with the
// rest of its switches. That's early by the opening lag, so the spray starts again at `restart`.
pub data Refill {
  restart_tick: Int,
  restart: Pose,
  resume_tick: Int,
  resume: Pose,
  sides: List<Side>,
}

pub fn refill_at(mission: Mission, restart_tick: Int) -> Refill {
  // No valve has opened before its lag is up, so no spray restarts any sooner.
  require mission.plan.lag.opening <= restart_tick < mission.flight.poses.size
  claim result.resume_tick + mission.plan.lag.opening == restart_tick

  resume_tick = restart_tick - mission.plan.lag.opening
  Refill {
    restart_tick,
    restart: mission.flight.poses[restart_tick],
    resume_tick,
    resume: mission.flight.poses[resume_tick],
    sides: Side.all.filter(side => mission.commands(side).any(command => command.has(resume_tick))),
  }
}
