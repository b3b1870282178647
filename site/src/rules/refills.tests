import ./flying { flown, listed_orders }
import ./land { Strip }
import ./pilot { open_ticks, orders_for_each_load, wets_a_strip }
import ./plan { PauseTicks, Plan, Timing }
import ./samples { busy_pass, meters, one_pass, thirsty_pass, top_row_in_gale }
import ./spans { Span }
import ./valve { Lag, SetLag }

test "the flight resumes 3.6 m before the tank ran dry, with the nozzles that were on" {
  refill = refill_at(Mission(Plan { ..one_pass(), right: [] }, :suggested), 206)
  expect (refill.restart.along, refill.resume.along) == (6180, 5820) and refill.sides == [:left]
}

test "resuming at the mark sprays just what the page paints after the refill" (lag: SetLag) {
  end = flown(Plan { ..one_pass(), tank: 1, lag }, :suggested)
  refill = refill_at(end.mission, end.refills[0])

  // After the refill the valves start shut, and hear only what's sent from the mark on.
  resumed = end.mission.commands(:left)
    .map(command => Span { from: max(command.from, refill.resume_tick), to: command.to })
    .filter(command => command.from < command.to)
  for tick in 0..end.tick {
    is_painted = tick >= refill.restart_tick and end.has_sprayed(:left, tick)
    expect resumed.any(command => lag.sprays(command, tick)) == is_painted
  }
}

// Each mark's tick, and the nozzles that it names.
fn marks_for(plan: Plan) -> List<(Int, List<Side>)> {
  refills_of(flown(plan, :suggested)).map(it => (it.resume_tick, it.sides))
}

test "a nozzle whose own time comes after the mark isn't named" {
  // The left nozzle runs dry at tick 190. The right one's "on" is at 183, five after the mark.
  expect marks_for(Plan { ..thirsty_pass(), right: [Span { from: 5850, to: 7200 }] })
    == [(178, [:left])]
}

test "a nozzle is named if its own time is right at the mark" {
  expect marks_for(Plan { ..thirsty_pass(), right: [Span { from: 5700, to: 7200 }] })
    == [(178, [:left, :right])]
}

test "a nozzle that would open over a buffer isn't named, though its \"off\" is still to come" {
  // The right nozzle sprays for 9 ticks up to a pond, so the tank runs dry at tick 190 again.
  plan = Plan {
    ..thirsty_pass(),
    left: [Span { from: 1470, to: 7200 }],
    right: [Span { from: 5400, to: 7200 }],
    strips: [Strip { from: meters(65, 31), to: meters(65, 31), width: 100 }],
  }

  mission = Mission(plan, :suggested)
  expect mission.commands(:right)[0] == Span { from: 168, to: 181 }
  expect wets_a_strip(mission, :right, 190)
  expect marks_for(plan) == [(178, [:left])]
}

test "a mark waits until a creek is out of reach, and not just between the bands" {
  // The tank is empty after tick 108, and the creek is within reach from tick 109 to 171.
  creek = Strip { from: meters(63, 0), to: meters(63, 56), width: 100 }
  flow = thirsty_pass().flow
  lag = Lag { opening: 2, closing: 2 }
  plan = Plan { ..top_row_in_gale(270), strips: [creek], flow, lag, tank: 1 }
  expect marks_for(plan) == [(170, [:left, :right])]
}

test "following each mark and the file sprays just what's painted, and no strip" (
  seed: u32,
  lag: SetLag,
  pause: PauseTicks,
) {
  set_time_limit(120s)
  plan = Plan { ..busy_pass(seed, lag), shortest_pause: each(0, pause) }
  end = flown(plan, :suggested)
  starts = orders_for_each_load(listed_orders(end.mission), refills_of(end))

  // Each load is flown from its own start, and the left nozzle has first call on what's in the
  // tank.
  var sprayed: List<List<Int>> = [[], []]
  for orders in starts {
    open = Side.all.map(side => open_ticks(orders, side, lag, end.tick))
    var tank = 1_000_000
    for tick in 0..end.tick {
      for side in Side.all {
        if tank <= 0 or not open[Int(side)].has(tick) { continue }
        tank -= Int(end.mission.liquid_per_tick(tick))
        sprayed[Int(side)].push(tick)
      }
    }
  }

  for side in Side.all {
    expect sprayed[Int(side)]
      == List.filled_by(end.tick, tick => tick).filter(tick => end.has_sprayed(side, tick))
    expect not sprayed[Int(side)].any(tick => wets_a_strip(end.mission, side, tick))
  }
}

// Both nozzles use a liter in 75 ticks, and these bursts last about that long.
type BurstTicks = Int where 60 <= it <= 110

test "one tank is said to be enough just when a far larger one would spray no more" (
  ticks: BurstTicks,
  lag: SetLag,
  timing: Timing,
) {
  set_time_limit(120s)
  bursts = [Span { from: 1200, to: 1200 + 30 * ticks }]
  plan = Plan { ..thirsty_pass(), left: bursts, right: bursts, lag }
  unlimited = flown(Plan { ..plan, tank: 40 }, timing)
  expect is_one_tank_enough(Mission(plan, timing)) == (unlimited.ground.amounts.sum() <= 1_000_000)
}
