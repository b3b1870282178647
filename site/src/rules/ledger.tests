import ./flying { flown }
import ./plan { Plan }
import ./samples { ditch_at, meters, one_pass }

test "liquid in a buffer is outside the field" {
  // As drawn, it sprays 20 mL a meter from x = 21.6 to 80.4. The ditch's cells are 3 m across.
  ledger = Ledger(flown(Plan { ..one_pass(), strips: [ditch_at(48)] }, :drawn))
  expect ledger.in_tank == 8_000_000 - 196 * 6000
  expect (ledger.in_buffers - 60_000).abs() < 1000
  expect (ledger.outside - 60_000 - 45_000).abs() < 1000
}

test "liquid that falls off the map is outside the field" {
  ledger = Ledger(flown(Plan { ..one_pass(), route: [meters(6, 0), meters(90, 0)] }, :drawn))
  expect ledger.on_field == 0 and ledger.outside == 196 * 6000
}

test "the printed figures add up even when all three would round the same way" {
  ledger = Ledger { on_field: 1600, outside: 1600, in_tank: 1800, loaded: 5000, in_buffers: 0 }
  expect ledger.figures() == Figures { on_field: 2, outside: 1, in_tank: 2, loaded: 5 }
}
