import ./curve { Key }
import ./flying { flown }
import ./pilot { missed_stretches }
import ./plan { Plan, Timing }
import ./samples { busy_pass, one_pass }
import ./valve { Lag, SetLag }

fn listed(end: Run) -> List<(Side, Int, Int)> {
  dry_stretches_of(end).map(dry => (dry.side, dry.ticks.from, dry.ticks.to))
}

// At 6 mL a tick from tick 40, a liter runs out during tick 206. The bursts end at tick 210.
fn just_too_long() -> Plan {
  bursts = [Span { from: 1200, to: 6300 }]
  Plan { ..one_pass(), left: bursts, right: bursts, tank: 1, lag: Lag { opening: 2, closing: 20 } }
}

test "the tick in which the tank empties doesn't count, even for the nozzle that gets none of it" {
  // The left nozzle starts a tick early, so only 1 mL is left for tick 206.
  end = flown(Plan { ..just_too_long(), left: [Span { from: 1170, to: 6300 }] }, :suggested)
  expect end.has_sprayed(:left, 206) and not end.has_sprayed(:right, 206)
  expect listed(end) == [(:left, 207, 210), (:right, 207, 210)] and end.refills == []
}

test "nothing is missed where there's no flow, or where the refill comes in time" {
  flow = [Key { at: 6240, value: 360 }, Key { at: 6240, value: 0 }]
  expect listed(flown(Plan { ..just_too_long(), flow }, :suggested))
    == [(:left, 207, 208), (:right, 207, 208)]
  expect listed(flown(Plan { ..one_pass(), tank: 1 }, :suggested)) == []
}

test "the dry stretches are what only a far larger tank would have sprayed" (
  seed: u32,
  lag: SetLag,
  timing: Timing,
) {
  set_time_limit(120s)
  end = flown(busy_pass(seed, lag), timing)
  expect listed(end) == missed_stretches(end)
}
