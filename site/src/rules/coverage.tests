import ./flying { flown }
import ./plan { Plan }
import ./samples { ditch_at, meters, one_pass }
import ./spans { Span }

test "the grades change at a quarter, four fifths and six fifths of the target" {
  grades = [0, 249, 250, 799, 800, 1200, 1201].map(amount => grade_of(:field, amount, 40))
  expect grades == [:missed, :missed, :light, :light, :on_target, :on_target, :heavy]
}

test "a single microliter in a buffer counts" {
  expect grade_of(:buffer, 1, 40) == :buffer_sprayed and grade_of(:buffer, 0, 40) == :buffer_dry
}

test "ground that's sprayed on two passes, or lies under two strips, is counted once" {
  there_and_back = [Span { from: 0, to: 16_800 }]
  plan = Plan {
    ..one_pass(),
    strips: [ditch_at(48), ditch_at(49)],
    route: [meters(6, 28), meters(90, 28), meters(6, 28)],
    left: there_and_back,
    right: there_and_back,
  }

  coverage = coverage_of(flown(plan, :drawn))

  // The field is 120 cells by 32, and the two strips together are 8 cells wide.
  expect coverage.field_cells() == 112 * 32
  expect coverage.cells(:buffer_dry) + coverage.cells(:buffer_sprayed) == 8 * 112

  // The whole swath, which is 10 cells wide, is sprayed twice.
  expect coverage.cells(:heavy) == 112 * 10
}
