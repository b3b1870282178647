import ./plan { Plan }
import ./samples { one_pass }

test "jumping to a tick gives what flying there from the start does" {
  mission = Mission(Plan { ..one_pass(), tank: 1 }, :suggested)
  tick = each(-1, 0, 12, 13, 14, 206, 207, 287, 288, 999)
  var run = Run(mission)
  run.advance_to(tick)
  expect Replay(mission).at(tick) == run
}

expect Replay(Mission(Plan.blank(), :drawn)).at(5).tick == 0
