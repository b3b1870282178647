import ./land { Strip }
import ./mission { Mission }
import ./plan { Plan }
import ./replay { Replay }
import ./samples { ditch_at, meters, one_pass }
import ./spray { Wind }

fn drawn(plan: Plan) -> Run { Replay(Mission(plan, :drawn)).end }

test "only the ticks at which a nozzle really sprays a buffer are marked" {
  // The drone is too close to the ditch from tick 131 to 149, and the right nozzle stops at 140.
  run = drawn(Plan { ..one_pass(), right: [Span { from: 1200, to: 3960 }], strips: [ditch_at(48)] })
  expect buffer_hits(run, :left) == [Span { from: 131, to: 150 }]
  expect buffer_hits(run, :right) == [Span { from: 131, to: 140 }]
}

test "a strip to the left of the path is hit by the left nozzle alone" {
  strip = Strip { from: meters(0, 24), to: meters(96, 24), width: 200 }
  run = drawn(Plan { ..one_pass(), strips: [strip] })
  expect buffer_hits(run, :left) == [Span { from: 52, to: 248 }] and buffer_hits(run, :right) == []
}

test "in a crosswind, the dose is read where the spray is carried to" {
  // The coarse droplets, which are 70% of 40 L/ha, land 2 m to the side. Most of the rest go past.
  run = drawn(Plan { ..one_pass(), wind: Wind { speed: 800, from: 0 } })
  expect 28.0 <= dose_below(run, run.mission.flight.poses[140]) <= 37.0
}
