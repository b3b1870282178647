import ./plan { Plan }
import ./replay { Replay }
import ./samples { one_pass }
import ./spans { Span }
import ./valve { Lag }

test "the flight resumes 3.6 m before the tank ran dry, with the nozzles that were on" {
  refill = refill_at(Mission(Plan { ..one_pass(), right: [] }, :suggested), 206)
  expect (refill.restart.along, refill.resume.along) == (6180, 5820) and refill.sides == [:left]
}

test "resuming at the mark sprays just what the page paints after the refill" (lag: Lag) {
  end = Replay(Mission(Plan { ..one_pass(), tank: 1, lag }, :suggested)).end
  refill = refill_at(end.mission, end.refills[0])

  // After the refill the valves start shut, and hear only what's sent from the mark on.
  resumed = end.mission.commands(:left)
    .map(command => Span { from: max(command.from, refill.resume_tick), to: command.to })
    .filter(command => command.from < command.to)
  for tick in 0..end.tick {
    is_painted = tick >= refill.restart_tick and end.has_sprayed(:left, tick)
    expect resumed.any(command => lag.sprays(command, tick)) == is_painted
  }
}
