import ./land { Strip }
import ./pilot { reaches_a_strip, wets_a_strip }
import ./samples { ditch_at, meters, one_pass, one_puff }
import ./spray { Boom, SetWind, Wind }

// In these plans a tick is 30 cm, and the lags are 12 ticks to open and 8 to close.
test "each nozzle follows its own track" {
  plan = Plan { ..one_pass(), right: [Span { from: 3000, to: 4500 }] }
  (drawn, suggested) = (Mission(plan, :drawn), Mission(plan, :suggested))
  expect drawn.commands(:left) == [Span { from: 40, to: 240 }]
  expect drawn.commands(:right) == [Span { from: 100, to: 150 }]
  expect suggested.commands(:left) == [Span { from: 28, to: 232 }]
  expect suggested.commands(:right) == [Span { from: 88, to: 142 }]
}

test "every strip is kept clear, and not just the first" {
  // The drone is too close to a ditch for 19 ticks, from 2.95 m before its middle.
  mission = Mission(Plan { ..one_pass(), strips: [ditch_at(63), ditch_at(33)] }, :suggested)
  expect mission.commands(:left)
    == [Span { from: 28, to: 73 }, Span { from: 88, to: 173 }, Span { from: 188, to: 232 }]
}

test "a strip beside the path stops only the nozzle on its side, unless the wind blows toward it" {
  // The strip's nearest cells are 2.75 m to the left, and the right nozzle's spray reaches 1.7 m.
  plan = Plan {
    ..one_pass(),
    strips: [Strip { from: meters(0, 24), to: meters(96, 24), width: 200 }],
  }

  calm = Mission(plan, :suggested)
  expect calm.commands(:left) == [] and calm.commands(:right) == [Span { from: 28, to: 232 }]
  windy = Mission(Plan { ..plan, wind: Wind { speed: 200, from: 180 } }, :suggested)
  expect windy.commands(:right) == []
}

test "the part of a strip that hangs over the map's edge is kept clear too" {
  // The gale takes all of the left nozzle's spray off the map, where the strip reaches 7.5 m.
  edge = [meters(6, 0), meters(90, 0)]
  plan = Plan { ..one_pass(), route: edge, wind: Wind { speed: 800, from: 180 } }
  expect Mission(plan, :suggested).commands(:left) == [Span { from: 28, to: 232 }]
  strip = Strip { from: edge[0], to: edge[1], width: 1500 }
  expect Mission(Plan { ..plan, strips: [strip] }, :suggested).commands(:left) == []
}

test "a strip at the map's edge holds off spray beyond it, even if it's upwind of all that" {
  // The left nozzle's nearest drop lands 3.2 m off the map. In half the wind, the right one's
  // lands in the strip.
  edge = [meters(6, 0), meters(90, 0)]
  plan = Plan {
    ..one_pass(),
    route: edge,
    strips: [Strip { from: edge[0], to: edge[1], width: 100 }],
    boom: Boom { swath: 500, height: 400 },
    wind: Wind { speed: 800, from: 180 },
  }

  expect Mission(plan, :suggested).commands(:left) == []
  halved = Mission(Plan { ..plan, wind: Wind { speed: 400, from: 180 } }, :suggested)
  expect halved.commands(:right) == []

  // A strip that stops short of the edge isn't taken to run on.
  inland = Strip { from: meters(6, 2), to: meters(90, 2), width: 100 }
  expect Mission(Plan { ..plan, strips: [inland] }, :suggested).commands(:left)
    == [Span { from: 28, to: 232 }]
}

test "a burst that runs past the end of the path stops there" {
  plan = Plan { ..one_pass(), left: [Span { from: 7800, to: 9000 }] }
  expect Mission(plan, :drawn).commands(:left) == [Span { from: 260, to: 280 }]
  expect Mission(plan, :suggested).commands(:left) == [Span { from: 248, to: 272 }]
}

test "in a wind, a nozzle is held off just when a strip is in reach, or would be if it ran on" (
  seed: u32,
  boom: Boom,
  wind: SetWind,
) {
  set_time_limit(120s)
  blowing = Wind { ..wind, speed: each(max(wind.speed, 1), 800) }
  mission = Mission(one_puff(seed, boom, blowing), :suggested)
  if mission.flight.ticks() == 0 { return }
  expect mission.is_open(:left, 0)
    == not (reaches_a_strip(mission, :left, 0) or wets_a_strip(mission, :left, 0))
}

test "in still air, a nozzle is held off just when its drops would wet a strip" (
  seed: u32,
  boom: Boom,
) {
  set_time_limit(120s)
  mission = Mission(one_puff(seed, boom, Wind { speed: 0, from: 0 }), :suggested)
  if mission.flight.ticks() == 0 { return }
  expect mission.is_open(:left, 0) == not wets_a_strip(mission, :left, 0)
}
