import ./curve { Key }
import ./flying { flown }
import ./land { Strip, cell_at, cell_count }
import ./plan { Plan }
import ./samples { ditch_at, meters, one_pass, thirsty_pass }
import ./spans { Span }
import ./spray { Boom, SetWind }
import ./valve { Lag, SetLag }

// A cell is a quarter of a square meter, so 25 microliters on it are 1 L/ha.
fn dose_at(run: Run, x: Int, y: Int) -> Int {
  (run.ground.amounts[cell_at(meters(x, y))] + 12) / 25
}

fn liquid_in(run: Run, strip: Strip) -> Int {
  List
    .filled_by(cell_count, cell => if strip.touches(cell) { run.ground.amounts[cell] } else { 0 })
    .sum()
}

test "a steady pass lays the dose that its flow, speed and swath give" {
  run = flown(one_pass(), :suggested)
  expect run.loaded - run.tank == 1_200_000
  for x in 20..77 {
    expect 39 <= dose_at(run, x, 27) <= 41 and 39 <= dose_at(run, x, 28) <= 41
  }
}

test "the dose doubles where the drone flies at half the speed" {
  speed = [Key { at: 4000, value: 600 }, Key { at: 4000, value: 300 }]
  run = flown(Plan { ..one_pass(), speed }, :suggested)
  expect 39 <= dose_at(run, 30, 28) <= 41 and 78 <= dose_at(run, 60, 28) <= 82
}

test "as drawn, the spray starts 3.6 m late and runs 2.4 m over" {
  (late, on_time) = (flown(one_pass(), :drawn), flown(one_pass(), :suggested))
  expect late.mission.commands(:left) == [Span { from: 40, to: 240 }]
  expect on_time.mission.commands(:left) == [Span { from: 28, to: 232 }]
  expect dose_at(late, 19, 28) == 0 and dose_at(on_time, 19, 28) > 35
  expect dose_at(late, 79, 28) > 35 and dose_at(on_time, 79, 28) < 2
}

test "one nozzle sprays only its own side" {
  run = flown(Plan { ..one_pass(), right: [] }, :suggested)
  expect dose_at(run, 40, 26) > 35 and dose_at(run, 40, 30) == 0
}

test "a valve that's open at the last waypoint goes on spraying while it closes" {
  run = flown(Plan { ..one_pass(), left: [Span { from: 7800, to: 9000 }], right: [] }, :drawn)
  expect run.loaded - run.tank == (20 - 12 + 8) * 3000
}

test "the tank is refilled once it has run dry" {
  // At 6 mL a tick from tick 40, a liter runs out during tick 206.
  run = flown(Plan { ..one_pass(), tank: 1 }, :suggested)
  expect run.refills == [207] and run.loaded == 2_000_000 and run.tank == 1_000_000 - 33 * 6000
}

test "the last of a burst is left dry if the valve is too slow to spray just that" {
  // The bursts should end at tick 210, and a valve that's opened stays open for 19 ticks or more.
  first = Span { from: 1200, to: 6300 }
  plan = Plan {
    ..one_pass(),
    left: [first],
    right: [first],
    tank: 1,
    lag: Lag { opening: 2, closing: 20 },
  }

  expect flown(plan, :suggested).refills == []

  run = flown(Plan { ..plan, left: [first, Span { from: 7200, to: 8100 }] }, :suggested)
  expect run.refills == [240]
  expect run.sprayed(:left) == [Span { from: 40, to: 207 }, Span { from: 240, to: 270 }]

  one_goes_on = flown(Plan { ..plan, left: one_pass().left }, :suggested)
  expect one_goes_on.refills == [207]
    and one_goes_on.sprayed(:right) == [Span { from: 40, to: 207 }]
}

test "a later refill cuts off the last of a burst too" {
  // The right nozzle should spray until tick 195, so its "off" has gone by the second resume mark.
  plan = Plan {
    ..thirsty_pass(),
    right: [Span { from: 1200, to: 5850 }],
    lag: Lag { opening: 2, closing: 20 },
  }

  run = flown(plan, :suggested)
  expect run.refills == [115, 190]
  expect run.sprayed(:left) == [Span { from: 40, to: 240 }]
  expect run.sprayed(:right) == [Span { from: 40, to: 190 }]
  expect run.loaded == 3_000_000 and run.tank == 1_000_000 - 50 * 6667
}

test "an empty tank isn't refilled until the flow is turned up again" {
  // The tank runs dry in tick 114, and there's no flow from then until tick 150.
  steps = [(3450, 800), (3450, 0), (4500, 0), (4500, 300)]
  flow = steps.map(((at, value)) => Key { at, value })
  run = flown(Plan { ..thirsty_pass(), flow }, :suggested)
  expect run.refills == [150] and run.tank == 1_000_000 - 2 * 90 * 2500
  expect run.sprayed(:left) == [Span { from: 40, to: 115 }, Span { from: 150, to: 240 }]
}

test "a tank that's emptied exactly isn't refilled" {
  flow = [Key { at: 0, value: 300 }]
  run = flown(Plan { ..one_pass(), tank: 1, flow }, :suggested)
  expect run.refills == [] and run.tank == 0
}

test "the suggested times stop for a ditch, and spray on both sides of it" {
  plan = Plan { ..one_pass(), strips: [ditch_at(48)] }
  expect liquid_in(flown(plan, :drawn), ditch_at(48)) > 50_000
  run = flown(plan, :suggested)
  expect liquid_in(run, ditch_at(48)) == 0
    and dose_at(run, 44, 28) > 35
    and dose_at(run, 52, 28) > 35
}

test "in any wind, the suggested times keep a strip dry and the liquid adds up" (
  strip: Strip,
  wind: SetWind,
  boom: Boom,
  lag: SetLag,
) {
  set_time_limit(120s)
  run = flown(Plan { ..one_pass(), strips: [strip], wind, boom, lag, tank: 1 }, :suggested)
  expect liquid_in(run, strip) == 0
  expect run.ground.amounts.sum() + run.ground.off_map + run.tank == run.loaded
}
