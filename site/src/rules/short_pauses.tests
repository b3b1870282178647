// The shortest pause, in whole plans. A tick is 30 cm, and the lags are 12 ticks and 8.
import ./flying { flown, listed_orders }
import ./land { Strip }
import ./ledger { Ledger }
import ./list_notes { bursts_left_out, pauses_lengthened, pauses_sprayed_through }
import ./margins { LagSteps, Margins }
import ./mission { Mission }
import ./pilot { Order, is_unsafe, struck_out }
import ./plan { PauseTicks, Plan }
import ./reasons { Reason }
import ./refills { refills_of }
import ./curve { Key }
import ./samples { busy_pass, creek, gapped_row, meters, top_row_with }
import ./spans { Span }
import ./spray { Side, Wind }
import ./switch_table { rows_of }
import ./switches { switches_of }
import ./valve { Lag, SetLag }

fn suggested(plan: Plan, ms: Int) -> Mission {
  Mission(Plan { ..plan, shortest_pause: ms / 50 }, :suggested)
}

fn times(mission: Mission, side: Side) -> Text {
  rows_of(mission).filter(row => row.nozzle == side.label).map(row => "{row.send}").join(" ")
}

fn both_have(mission: Mission, expected: Str) -> Bool {
  Side.all.all(side => times(mission, side) == expected)
}

fn left_switches(mission: Mission) -> List<(Int, Int?, Reason)> {
  switches_of(mission).filter(it => it.side == :left).map(it => (it.sent, it.drawn, it.reason))
}

test "a pause that equals the setting stays, and a shorter one is sprayed through" {
  kept = suggested(gapped_row(), each(0, 300))
  expect both_have(kept, "1.10 6.30 6.60 11.30")
  expect flown(kept.plan, :suggested).tank == 6_860_000
  through = suggested(gapped_row(), 350)
  expect both_have(through, "1.10 11.30") and flown(through.plan, :suggested).tank == 6_800_000
  expect left_switches(through) == [(22, some(34), :lag), (226, some(234), :lag)]
}

test "the times as drawn ignore the setting" {
  plan = Plan { ..gapped_row(), shortest_pause: each(0, 7, 11, 30) }
  expect flown(plan, :drawn).tank == 6_908_000
}

test "a pause of one tick goes at 100 ms" {
  plan = top_row_with([(1000, 4000), (4100, 7000)])
  expect both_have(suggested(plan, 50), "1.10 6.30 6.35 11.30")
  expect both_have(suggested(plan, 100), "1.10 11.30")
}

test "each pause and each nozzle is judged alone" {
  plan = Plan {
    ..top_row_with([(1000, 2500), (2800, 4000), (4450, 5500), (6400, 7000)]),
    right: [Span { from: 1000, to: 4000 }, Span { from: 5200, to: 7000 }],
  }

  (ms, left, tank) =
    each((600, "1.10 8.80 10.10 11.30", 7_010_000), (1500, "1.10 11.30", 6_920_000))
  mission = suggested(plan, ms)
  expect times(mission, :left) == left and times(mission, :right) == "1.10 6.30 8.10 11.30"
  expect flown(mission.plan, :suggested).tank == tank
}

test "a pause is between the switches, and not between the bursts" {
  plan = Plan { ..gapped_row(), lag: Lag { opening: 4, closing: 12 } }
  expect both_have(suggested(plan, 900), "1.50 6.10 7.00 11.10")
  expect both_have(suggested(plan, 950), "1.50 11.10")
}

test "a burst in a pause that's sprayed through isn't left out" {
  plan = top_row_with([(1000, 4000), (4050, 4100), (4300, 7000)])
  expect bursts_left_out(suggested(plan, 0)) == 2
  expect bursts_left_out(suggested(plan, 350)) == 0
    and both_have(suggested(plan, 350), "1.10 11.30")
}

test "nor is one there that falls between two ticks, though one in a pause that stays still is" {
  // The ticks of the gap are at 40.2 to 42.9 m.
  plan = top_row_with([(1000, 3991), each((3995, 4015), (4055, 4075), (4295, 4315)), (4319, 7000)])
  expect bursts_left_out(suggested(plan, 300)) == 2 and bursts_left_out(suggested(plan, 350)) == 0
}

test "the pauses that are sprayed through, and those that are lengthened, are counted" {
  // The left nozzle has pauses of 300, 550 and 1300 ms, and the right one of 1800.
  plan = Plan {
    ..top_row_with([(1000, 2500), (2800, 4000), (4450, 5500), (6400, 7000)]),
    right: [Span { from: 1000, to: 4000 }, Span { from: 5200, to: 7000 }],
  }

  expect [0, 600, 1500].map(ms => pauses_sprayed_through(suggested(plan, ms))) == [0, 2, 3]
  expect pauses_lengthened(suggested(plan, 1500)) == 0

  // The burst after the creek is left out, so the pause that follows it is neither.
  bursts = [(1000, 2000), (2300, 4900), (5500, 5800), (6100, 7000)]
  crossing = suggested(Plan { ..top_row_with(bursts), strips: [creek] }, 1500)
  expect both_have(crossing, "1.10 7.80 9.60 11.30")
  expect pauses_sprayed_through(crossing) == 2 and pauses_lengthened(crossing) == 2
}

test "spraying through a pause empties the tank sooner" {
  flow = [Key { at: 0, value: 600 }]
  plan = Plan { ..top_row_with([(1000, 3000), (3300, 6400)]), tank: 1, flow }
  (ms, mark, left) = each((0, 132, 300_000), (350, 122, 200_000))
  end = flown(Plan { ..plan, shortest_pause: ms / 50 }, :suggested)
  expect refills_of(end).map(it => it.resume_tick) == [mark]
  expect (end.tank, end.loaded) == (left, 2_000_000)
}

test "a pause over a creek is lengthened and not sprayed through, and the others still are" {
  // The creek calls for a pause of 600 ms, from tick 158 to 170.
  plan = Plan { ..gapped_row(), strips: [creek] }
  expect both_have(suggested(plan, 600), "1.10 7.90 8.50 11.30")
  expect left_switches(suggested(plan, 650))[1..3] == [(158, none, :buffer), (171, none, :pause)]
  widest = suggested(plan, 1500)
  expect both_have(widest, "1.10 7.90 9.40 11.30")
  expect Ledger(flown(widest.plan, :suggested)).in_buffers == 0
}

test "a gap that she drew round a creek isn't sprayed through either" {
  plan = Plan { ..top_row_with([(1000, 4900), (5500, 7000)]), strips: [creek] }
  expect left_switches(suggested(plan, 1000)) == [
    (22, some(34), :lag), (156, some(164), :lag), (176, some(184), :pause), (226, some(234), :lag),
  ]
}

test "a burst that's over before the valve has rested is left out" {
  plan = Plan { ..top_row_with([(1000, 4900), (5500, 5800)]), strips: [creek] }
  expect bursts_left_out(suggested(plan, 0)) == 0
  expect bursts_left_out(suggested(plan, 1500)) == 2
    and both_have(suggested(plan, 1500), "1.10 7.80")
}

test "a pause isn't sprayed through if only a wind within the margins would reach a buffer" {
  // The pond is beside the gap, and past the right nozzle's reach until the wind gets up.
  pond = Strip { from: meters(48, 19), to: meters(48, 19), width: 100 }
  plan = Plan {
    ..top_row_with([(1000, 3600), (4400, 7000)]),
    strips: [pond],
    wind: Wind { speed: 100, from: 0 },
  }

  expect times(suggested(plan, 1500), :right) == "1.10 11.30"
  gusty = Plan { ..plan, margins: Margins { speed_steps: 30 } }
  expect times(suggested(gusty, 0), :right) == "1.10 5.60 6.75 11.30"
  expect times(suggested(gusty, 1500), :right) == "1.10 5.60 7.10 11.30"
}

test "a pause isn't sprayed through behind the guard at the map's edge" {
  // The gale takes all of the left nozzle's spray off the map, well past the pond.
  pond = Strip { from: meters(48, 0), to: meters(48, 0), width: 100 }
  plan = Plan {
    ..top_row_with([(1000, 3600), (4400, 7000)]),
    route: [meters(8, 0), meters(88, 0)],
    wind: Wind { speed: 800, from: 180 },
  }

  expect times(suggested(plan, 1500), :left) == "1.10 11.30"
  expect times(suggested(Plan { ..plan, strips: [pond] }, 1500), :left) == "1.10 5.60 7.10 11.30"
}

fn orders_for(mission: Mission, side: Side) -> List<Order> {
  listed_orders(mission).filter(order => order.side == side)
}

test "the file is what she'd make of it by hand, and never hurries a valve" (
  seed: u32,
  lag: SetLag,
  lag_steps: LagSteps,
  shortest_pause: PauseTicks,
) {
  set_time_limit(120s)
  margins = Margins { speed_steps: Int(seed % 2), lag_steps }
  speed = [Key { at: 0, value: 600 + Int(seed % 600) }]
  plan = Plan { ..busy_pass(seed, lag), speed, margins, shortest_pause }
  (before, after) = (suggested(plan, 0), Mission(plan, :suggested))
  for side in Side.all {
    orders = orders_for(after, side)
    expect orders == struck_out(orders_for(before, side), plan, (off, on) => {
      (from, to) = (off + lag.closing, on + lag.opening)
      (to - from).any_below(i => is_unsafe(plan, after.longest.poses[from + i], side))
    })

    for i in 2..orders.size by 2 { expect orders[i].tick - orders[i - 1].tick >= shortest_pause }
  }

  // The other switches keep their times, drawn times and reasons.
  unspaced = switches_of(before)
  expect switches_of(after).all(switch => switch.reason == :pause or unspaced.has(switch))
}
