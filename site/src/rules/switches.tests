import ./land { Strip }
import ./list_notes { bursts_left_out }
import ./margins { Margins }
import ./plan { Plan }
import ./samples { busy_pass, ditch_at, meters, one_pass, top_row }
import ./schedule { drawn_commands }
import ./spray { SetWind, Wind }
import ./valve { Lag, SetLag }

test "a burst at the very start can't go early, and one that's too short is left out" {
  left = [Span { from: 0, to: 3000 }, Span { from: 6000, to: 6060 }]
  mission =
    Mission(Plan { ..one_pass(), left, right: [], lag: Lag { opening: 4, closing: 8 } }, :suggested)
  expect switches_of(mission) == [
    Switch { side: :left, is_on: true, sent: 0, drawn: 0, reason: :too_soon },
    Switch { side: :left, is_on: false, sent: 92, drawn: 100, reason: :lag },
  ]
  expect bursts_left_out(mission) == 1
}

test "the list has just the commands that are flown" (strip: Strip, wind: SetWind, lag: SetLag) {
  mission = Mission(Plan { ..one_pass(), strips: [ditch_at(48), strip], wind, lag }, :suggested)
  for side in Side.all {
    listed = switches_of(mission).filter(it => it.side == side).map(it => (it.is_on, it.sent))
    expect listed == mission.commands(side).flat_map(it => [(true, it.from), (false, it.to)])
  }
}

test "the two nozzles' switches are merged in order, each with its drawn time and its reason" {
  // The ditch holds the spray off from tick 131 to 150. The right nozzle's first burst ends inside
  // that and its second starts there, and its third follows too soon for a valve to reopen.
  right = [
    Span { from: 3000, to: 4050 },
    Span { from: 4350, to: 6000 },
    Span { from: 6060, to: 6900 },
  ]
  mission = Mission(Plan { ..one_pass(), right, strips: [ditch_at(48)] }, :suggested)
  expect switches_of(mission).map(it => (it.side, it.is_on, it.sent, it.drawn, it.reason)) == [
    (:left, true, 28, some(40), :lag),
    (:right, true, 88, some(100), :lag),
    (:left, false, 123, none, :buffer),
    (:right, false, 123, some(135), :buffer),
    (:left, true, 138, none, :buffer),
    (:right, true, 138, some(145), :buffer),
    (:right, false, 192, some(200), :lag),
    (:right, true, 193, some(202), :too_soon),
    (:right, false, 222, some(230), :lag),
    (:left, false, 232, some(240), :lag),
  ]
  expect bursts_left_out(mission) == 0
}

test "each drawn stretch that gets any spray has both its drawn times on the list" (
  seed: u32,
  lag: SetLag,
) {
  set_time_limit(120s)
  mission = Mission(busy_pass(seed, lag), :suggested)
  sprayed = Side.all.sum(side => {
    drawn_commands(side, mission.plan, mission.flight)
      .count(stretch => mission.commands(side).any(it => stretch.has(it.from + lag.opening)))
  })

  listed = switches_of(mission).filter(it => it.drawn is not none)
  expect listed.count(it => it.is_on) == sprayed
  expect listed.count(it => not it.is_on) == sprayed
}

test "a burst is counted as left out however short it is, and whatever it adjoins" {
  // A tick is 30 cm, so the first burst falls between two. The third is all over the ditch.
  left = [
    Span { from: 1205, to: 1228 },
    Span { from: 3000, to: 4000 },
    Span { from: 4000, to: 4400 },
  ]
  plan = Plan { ..one_pass(), left, right: [], strips: [ditch_at(48)] }
  expect bursts_left_out(Mission(plan, :suggested)) == 2
}

test "switches that only a margin calls for give it as their reason, and have no drawn time" {
  // The pond is past the right nozzle's reach, until the wind gets up.
  pond = Strip { from: meters(48, 19), to: meters(48, 19), width: 100 }
  plan = Plan { ..top_row(), left: [], strips: [pond], wind: Wind { speed: 100, from: 0 } }
  expect switches_of(Mission(plan, :suggested)).size == 2
  gusty = Mission(Plan { ..plan, margins: Margins { speed_steps: 30 } }, :suggested)
  expect switches_of(gusty).map(it => (it.drawn, it.reason))
    == [(some(34), :lag), (none, :margin), (none, :margin), (some(234), :lag)]
}
