import random
import ./curve { Key }
import ./geometry { Point }
import ./land { Strip }
import ./margins { Margins }
import ./pilot { lags_within_margin, winds_within_margins }
import ./plan { Plan }
import ./replay { Replay }
import ./samples { creek, creek_along, meters, row_over_creek, top_row, top_row_in_gale }
import ./spray { Boom, Wind }
import ./traces { buffer_hits }

fn is_risky(plan: Plan) -> Bool { is_at_risk(Mission(plan, :drawn)) }

// The creek is within reach from tick 166, and as drawn the spray stops `spare` ticks before that.
fn stopping_short(spare: Int) -> Plan {
  bursts = [Span { from: 1000, to: 30 * (158 - spare) }]
  Plan { ..row_over_creek(), left: bursts, right: bursts }
}

test "a burst is at risk just when a late valve would take it to a creek" {
  expect not is_risky(Plan { ..stopping_short(2), margins: Margins { lag_steps: 2 } })
  expect is_risky(Plan { ..stopping_short(2), margins: Margins { lag_steps: 3 } })
}

test "a pass beside a creek is at risk once the wind may turn toward it" {
  plan = Plan {
    ..top_row(),
    strips: [creek_along(19)],
    boom: Boom { swath: 500, height: 300 },
    wind: Wind { speed: 400, from: 270 },
  }

  expect not is_risky(Plan { ..plan, margins: Margins { turn_steps: 1 } })
  expect is_risky(Plan { ..plan, margins: Margins { turn_steps: 5 } })
  expect not is_risky(Plan { ..plan, right: [], margins: Margins { turn_steps: 5 } })
}

test "an open valve with no flow is no risk" {
  flow = [Key { at: 4900, value: 360 }, Key { at: 4900, value: 0 }]
  expect not is_risky(Plan { ..stopping_short(2), flow, margins: Margins { lag_steps: 6 } })
}

test "nor is one whose tank is empty by then, whatever the lags" {
  // The "off" goes at tick 140. A liter lasts 75 ticks, so it's gone between ticks 150 and 152.
  bursts = [Span { from: 2250, to: 4200 }]
  plan = Plan {
    ..stopping_short(0),
    left: bursts,
    right: bursts,
    flow: [Key { at: 0, value: 800 }],
    lag: Lag { opening: 1, closing: 26 },
    margins: Margins { lag_steps: 1 },
  }

  expect is_risky(plan) and not is_risky(Plan { ..plan, tank: 1 })
}

test "the guard at the map's edge isn't a risk" {
  route = [meters(8, 1), meters(88, 1)]
  margins = Margins { speed_steps: 5, turn_steps: 1, lag_steps: 2 }
  expect not is_risky(Plan { ..top_row_in_gale(180), route, strips: [creek], right: [], margins })
}

type FewSteps = Int where 0 <= it <= 1

test "a plan is at risk just when some flight in its range sprays with a buffer in reach" (
  seed: u32,
  speed_steps: FewSteps,
  turn_steps: FewSteps,
  lag_steps: FewSteps,
) {
  set_time_limit(120s)
  var rng = random.new(seed)
  pond = Point { x: 1600 + rng.below(900), y: 700 + rng.below(1000) }
  plan = Plan {
    ..top_row(),
    outline: [],
    route: [meters(8, 12), meters(18, 12)],
    strips: [Strip { from: pond, to: pond, width: 100 }],
    left: [Span { from: 600, to: 700 + rng.below(300) }],
    right: [Span { from: 600, to: 700 + rng.below(300) }],
    lag: Lag { opening: rng.below(4), closing: rng.below(4) },
    wind: Wind { speed: rng.below(300), from: rng.below(360) },
    margins: Margins { speed_steps, turn_steps, lag_steps },
  }

  mission = Mission(plan, :drawn)
  has_hit = winds_within_margins(plan).any(wind => {
    lags_within_margin(plan).any(lag => {
      end = Replay(mission.flown_in(wind, lag)).end
      Side.all.any(side => not buffer_hits(end, side).is_empty())
    })
  })

  expect is_at_risk(mission) == has_hit
}
