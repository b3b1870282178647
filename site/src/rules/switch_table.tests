import ./curve { Key }
import ./flying { flown, listed_orders }
import ./list_notes { bursts_left_out }
import ./pilot { open_ticks, wets_a_strip }
import ./plan { Plan }
import ./samples { busy_pass, one_pass }
import ./spans { Span }
import ./spray { Side }
import ./valve { Lag, SetLag }

test "the file has both nozzles, and an odd tick keeps its last 50 ms" {
  plan = Plan { ..one_pass(), right: [Span { from: 1230, to: 3030 }] }
  expect csv_of(rows_of(Mission(plan, :suggested))).lines() == [
    "send_s,along_m,nozzle,turn",
    "1.40,8.40,Left,On",
    "1.45,8.70,Right,On",
    "4.65,27.90,Right,Off",
    "11.60,69.60,Left,Off",
  ]
}

test "a valve with no lag is shut at the very end of the path" {
  plan = Plan {
    ..one_pass(),
    left: [Span { from: 0, to: 8400 }],
    right: [],
    lag: Lag { opening: 0, closing: 0 },
  }

  expect csv_of(rows_of(Mission(plan, :suggested))).lines()[1..]
    == ["0.00,0.00,Left,On", "14.00,84.00,Left,Off"]
}

test "flying the file sprays just what the page paints, and no strip" (seed: u32, lag: SetLag) {
  set_time_limit(120s)
  end = flown(Plan { ..busy_pass(seed, lag), tank: 40 }, :suggested)
  orders = listed_orders(end.mission)
  for side in Side.all {
    // This goes on past the end, to see that no valve is left open.
    sprayed = open_ticks(orders, side, lag, end.tick + 100)
    expect sprayed
      == List.filled_by(end.tick, tick => tick).filter(tick => end.has_sprayed(side, tick))
    expect not sprayed.any(tick => wets_a_strip(end.mission, side, tick))
  }
}

test "the bursts that are said to be left out are those that flying the file leaves dry" (
  seed: u32,
  lag: SetLag,
) {
  set_time_limit(120s)
  plan = Plan { ..busy_pass(seed, lag), speed: [Key { at: 0, value: 1200 }] }
  mission = Mission(plan, :suggested)
  orders = listed_orders(mission)
  dry = Side.all.sum(side => {
    sprayed_at = open_ticks(orders, side, lag, mission.flight.ticks())
      .map(tick => mission.flight.poses[tick].along)
    plan.bursts(side).count(burst => not sprayed_at.any(along => burst.from <= along < burst.to))
  })

  expect bursts_left_out(mission) == dry
}
