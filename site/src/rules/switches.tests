import ./land { Strip }
import ./plan { Plan }
import ./samples { ditch_at, one_pass }
import ./spray { Wind }
import ./valve { Lag }

test "a burst at the very start can't go early, and one that's too short is left out" {
  left = [Span { from: 0, to: 3000 }, Span { from: 6000, to: 6060 }]
  mission =
    Mission(Plan { ..one_pass(), left, right: [], lag: Lag { opening: 4, closing: 8 } }, :suggested)
  expect switches_of(mission) == [
    Switch { side: :left, is_on: true, sent: 0, drawn: 0, reason: :too_soon },
    Switch { side: :left, is_on: false, sent: 92, drawn: 100, reason: :lag },
  ]
  expect bursts_left_out(mission) == 1
}

test "the list has just the commands that are flown" (strip: Strip, wind: Wind, lag: Lag) {
  mission = Mission(Plan { ..one_pass(), strips: [ditch_at(48), strip], wind, lag }, :suggested)
  for side in Side.all {
    listed = switches_of(mission).filter(it => it.side == side).map(it => (it.is_on, it.sent))
    expect listed == mission.commands(side).flat_map(it => [(true, it.from), (false, it.to)])
  }
}
