import ./samples { meters, one_pass, random_curve }
import ./spray { SetWind, Wind }

fn pairs(keys: [Key]) -> List<(Int, Int)> { keys.map(key => (key.at, key.value)) }

test "the drone slows for a sharp turn, and not for a gentle one" {
  route = [meters(0, 0), meters(20, 0), meters(44, 7), meters(44, 17)]
  expect pairs(slowed_for_turns(Plan { ..one_pass(), route }))
    == [(0, 250), (1100, 600), (3400, 600), (4500, 250), (5500, 250)]
}

test "matched flow is in proportion to the speed" {
  plan = Plan { ..one_pass(), speed: [Key { at: 0, value: 600 }, Key { at: 900, value: 250 }] }
  expect pairs(matched_flow(plan)) == [(0, 360), (900, 150)] and not is_pump_too_small(plan)
}

test "matched flow stops at the pump's limit" {
  plan = Plan { ..one_pass(), target: 100 }
  expect pairs(matched_flow(plan)) == [(0, 800)] and is_pump_too_small(plan)
}

test "whether the pump is too small goes by the speed track, and not the cruising speed" {
  plan = Plan { ..one_pass(), target: 80 }
  expect not is_pump_too_small(Plan { ..plan, cruise: 1200 })
  expect is_pump_too_small(Plan { ..plan, speed: plan.speed + [Key { at: 900, value: 700 }] })
}

test "nozzles are fitted to the field, and switch sooner with the wind behind them" {
  expect fitted_bursts(one_pass(), :left) == [Span { from: 1200, to: 7200 }]
  tailwind = Plan { ..one_pass(), wind: Wind { speed: 400, from: 270 } }
  expect fitted_bursts(tailwind, :left) == [Span { from: 1100, to: 7100 }]
}

test "a nozzle that hangs over the field's edge stays off" {
  plan = with_route(one_pass(), [meters(6, 20), meters(90, 20)])
  expect plan.left == [] and plan.right == [Span { from: 1200, to: 7200 }]
}

test "any path can be given tracks" (a: Point, b: Point, c: Point) {
  expect not with_route(one_pass(), [a, b, c][..each(0, 1, 2, 3)]).speed.is_empty()
}

test "a new path's tracks, and slowing for turns, owe nothing to the old tracks" (
  seed: u32,
  a: Point,
  b: Point,
) {
  edited = Plan { ..one_pass(), speed: random_curve(seed), flow: random_curve(seed +% 1), left: [] }
  expect with_route(edited, [a, b]) == with_route(one_pass(), [a, b])
  expect slowed_for_turns(edited) == slowed_for_turns(one_pass())
}

test "a nozzle that hangs over the map's edge stays off, though the field comes up to it" {
  outline = [meters(18, 0), meters(78, 0), meters(78, 16), meters(18, 16)]
  plan = with_route(Plan { ..one_pass(), outline }, [meters(6, 0), meters(90, 0)])
  expect plan.left == [] and plan.right == [Span { from: 1200, to: 7200 }]
}

// A field of 20 m by 16, whose corner is this many meters east and south, flown round its edge.
fn circuit_at(x: Int, y: Int, wind: Wind) -> Plan {
  outline = [meters(x, y), meters(x + 20, y), meters(x + 20, y + 16), meters(x, y + 16)]
  Plan { ..one_pass(), outline, route: outline + [outline[0]], wind }
}

test "nozzles are fitted the same in a corner of the map as in its middle" (wind: SetWind) {
  (x, y) = each((0, 0), (76, 40))
  for side in Side.all {
    expect fitted_bursts(circuit_at(x, y, wind), side)
      == fitted_bursts(circuit_at(40, 20, wind), side)
  }
}

test "a drift of just half a centimeter is no exception" {
  wind = Wind { speed: 2, from: 90 }
  expect fitted_bursts(circuit_at(0, 0, wind), :right)
    == fitted_bursts(circuit_at(40, 20, wind), :right)
}
