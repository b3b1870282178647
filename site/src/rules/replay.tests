import ./coverage { Grade, coverage_of }
import ./flying { flown }
import ./ledger { Ledger }
import ./plan { Plan, Timing }
import ./refills { refills_of }
import ./samples { one_pass }
import ./switch_table { rows_of }

test "jumping to a tick gives what flying there from the start does" {
  mission = Mission(Plan { ..one_pass(), tank: 1 }, :suggested)
  tick = each(-1, 0, 12, 13, 14, 206, 207, 287, 288, 999)
  var run = Run(mission)
  run.advance_to(tick)
  expect Replay(mission).at(tick) == run
}

expect Replay(Mission(Plan.blank(), :drawn)).at(5).tick == 0

// The proofs say nothing of a call that panics, and a file can hold any plan.
test "any plan can be flown, added up and listed" (plan: Plan, timing: Timing) {
  set_time_limit(120s)
  end = flown(plan, timing)
  figures = Ledger(end).figures()
  expect figures.on_field + figures.outside + figures.in_tank == figures.loaded
  expect Grade.all.sum(grade => coverage_of(end).cells(grade)) == 192 * 112
  expect refills_of(end).all(refill => refill.nozzles() != "")
  if timing == :suggested { expect rows_of(end.mission).size % 2 == 0 }
}
