import ./flying { flown }
import ./land { Strip }
import ./ledger { Ledger }
import ./pilot { reaches_a_strip }
import ./plan { Plan }
import ./samples { ditch_at, meters, one_pass, one_puff }
import ./spray { Bearing, Boom, SetWind, Wind }
import ./valve { Lag }

test "only the ticks at which a nozzle really sprays a buffer are marked" {
  // The drone is too close to the ditch from tick 131 to 149, and the right nozzle stops at 140.
  run = flown(
    Plan { ..one_pass(), right: [Span { from: 1200, to: 3960 }], strips: [ditch_at(48)] },
    :drawn,
  )
  expect buffer_hits(run, :left) == [Span { from: 131, to: 150 }]
  expect buffer_hits(run, :right) == [Span { from: 131, to: 140 }]
}

test "a strip to the left of the path is hit by the left nozzle alone" {
  strip = Strip { from: meters(0, 24), to: meters(96, 24), width: 200 }
  run = flown(Plan { ..one_pass(), strips: [strip] }, :drawn)
  expect buffer_hits(run, :left) == [Span { from: 52, to: 248 }] and buffer_hits(run, :right) == []
}

test "in a wind, spray is marked just when a strip is within its reach" (
  seed: u32,
  boom: Boom,
  bearing: Bearing,
) {
  set_time_limit(120s)
  run = flown(one_puff(seed, boom, Wind { speed: 800, from: bearing }), :drawn)
  if run.tick == 0 { return }
  expect buffer_hits(run, :left).is_empty() == not reaches_a_strip(run.mission, :left, 0)
}

test "in a crosswind, the dose is read where the spray is carried to" {
  // The coarse droplets, which are 70% of 40 L/ha, land 2 m to the side. Most of the rest go past.
  run = flown(Plan { ..one_pass(), wind: Wind { speed: 800, from: 0 } }, :drawn)
  expect 28.0 <= dose_below(run, run.mission.flight.poses[140]) <= 37.0
}

test "the dose at the map's edge isn't read for a nozzle that's aimed beyond it" {
  run = flown(Plan { ..one_pass(), route: [meters(6, 0), meters(90, 0)], left: [] }, :drawn)
  pose = run.mission.flight.poses[140]
  expect dose_below(run, pose) == F64(run.ground.amounts[cell_at(Point { x: 4800, y: 125 })]) / 25.0
  expect dose_below(run, Pose { ..pose, y: -200.0 }) == 0.0
}

// A pass and a strip within a square of 12 m, whose corner is this many meters east and south.
fn scene_at(corner: (Int, Int), strip: Strip, wind: Wind, boom: Boom) -> Run {
  origin = meters(corner.0, corner.1)
  ends = [strip.from, strip.to].map(end => origin.moved(end.x / 8, end.y / 5))
  plan = Plan {
    ..one_pass(),
    route: [origin, origin.moved(1200, 0), origin.moved(1200, 1200), origin.moved(0, 1200), origin],
    strips: [Strip { ..strip, from: ends[0], to: ends[1] }],
    left: [Span { from: 0, to: 4800 }],
    right: [],
    lag: Lag { opening: 0, closing: 0 },
    wind,
    boom,
  }

  flown(plan, :drawn)
}

test "a strip is reported to get the same spray in a corner of the map as in its middle" (
  strip: Strip,
  wind: SetWind,
  boom: Boom,
) {
  set_time_limit(120s)
  inland = scene_at((40, 20), strip, wind, boom)
  for corner in [(0, 0), (84, 44)] {
    at_edge = scene_at(corner, strip, wind, boom)

    // Floats round differently in the two places, which can move a microliter to the next cell.
    expect (Ledger(at_edge).in_buffers - Ledger(inland).in_buffers).abs() <= 50
    expect buffer_hits(at_edge, :left) == buffer_hits(inland, :left)
  }
}
