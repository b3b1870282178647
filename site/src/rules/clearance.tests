import ./curve { Key }
import ./flight { fly }
import ./geometry { Point }
import ./land { Strip, survey }
import ./margins { LagSteps, Margins }
import ./mission { Mission }
import ./pilot { is_unsafe, lags_within_margin, winds_within_margins }
import ./samples {
  busy_pass, creek, creek_along, meters, one_puff, row_over_creek, top_row, widest_margins,
}
import ./schedule { drawn_commands }
import ./spans { Span }
import ./spray { Boom, SetWind }
import ./valve { Lag, SetLag }

// The left nozzle's suggested switches and the right one's, in hundredths of a second.
fn times(plan: Plan) -> List<List<Int>> {
  mission = Mission(plan, :suggested)
  Side.all.map(side => mission.commands(side).flat_map(it => [it.from * 5, it.to * 5]))
}

fn both(sent: List<Int>) -> List<List<Int>> { [sent, sent] }

const lag_of_100_ms = Margins { lag_steps: 2 }

test "a lag margin moves just the switches beside a creek" {
  plan = row_over_creek()
  expect times(plan) == both([110, 790, 850, 1130])
  expect times(Plan { ..plan, margins: lag_of_100_ms }) == both([110, 780, 860, 1130])
}

test "a valve with no opening lag can't open early" {
  lag = Lag { opening: 0, closing: 8 }
  expect times(Plan { ..row_over_creek(), lag, margins: lag_of_100_ms })
    == both([170, 780, 910, 1130])
}

test "a burst that ends just short of a creek is cut back, in case the valve is late" {
  bursts = [Span { from: 1000, to: 4950 }]
  plan = Plan { ..row_over_creek(), left: bursts, right: bursts }
  expect times(plan) == both([110, 785])
  expect times(Plan { ..plan, margins: lag_of_100_ms }) == both([110, 780])
}

test "with no strip, the widest margins move nothing" {
  expect times(Plan { ..top_row(), margins: widest_margins }) == both([110, 1130])
}

test "a late valve is allowed for while the drone hovers, even if the set one needs no hover" {
  // The creek is only within reach from the last waypoint, which the drone gets to at 8.30 s.
  plan = Plan {
    ..top_row(),
    route: [meters(8, 12), meters(58, 12).moved(-40, 0)],
    strips: [creek],
    lag: Lag { opening: 12, closing: 0 },
  }

  expect times(plan) == both([110, 830])
  expect times(Plan { ..plan, margins: lag_of_100_ms }) == both([110, 820])
}

test "a wind speed margin holds off sooner and longer, and a lag margin adds to that" {
  plan = Plan { ..row_over_creek(), wind: Wind { speed: 300, from: 270 } }
  expect times(plan) == both([110, 740, 820, 1130])
  expect times(Plan { ..plan, margins: Margins { speed_steps: 20 } }) == both([110, 705, 835, 1130])
  expect times(Plan { ..plan, margins: Margins { speed_steps: 20, lag_steps: 2 } })
    == both([110, 695, 845, 1130])
}

test "a direction margin holds off the nozzle that's nearer a creek beside the path" {
  plan = Plan {
    ..top_row(),
    strips: [creek_along(19)],
    boom: Boom { swath: 500, height: 300 },
    wind: Wind { speed: 400, from: 270 },
  }

  expect times(plan) == both([110, 1130])
  expect times(Plan { ..plan, margins: Margins { turn_steps: 5 } }) == [[110, 1130], []]
}

test "a wind speed margin goes past the slider's top, and down to a lull" {
  high = Plan { ..top_row(), boom: Boom { swath: 500, height: 500 } }
  gale = Plan { ..high, strips: [creek_along(40)], wind: Wind { speed: 800, from: 0 } }
  breeze = Plan { ..high, strips: [creek_along(8)], wind: Wind { speed: 300, from: 0 } }
  margins = Margins { speed_steps: 30 }
  expect times(gale) == both([110, 1130]) and times(breeze) == both([110, 1130])
  expect times(Plan { ..gale, margins }) == both([])
  expect times(Plan { ..breeze, margins }) == [[], [110, 1130]]
}

test "the guard at the map's edge holds in every wind of the range" {
  // The spray lands north of the map. From 135° or 225°, the finest drifts 14 m along the path.
  plan = Plan {
    ..top_row(),
    route: [meters(8, 1), meters(88, 1)],
    strips: [creek],
    boom: Boom { swath: 500, height: 500 },
    wind: Wind { speed: 800, from: 180 },
    right: [],
  }

  expect times(Plan { ..plan, margins: Margins { turn_steps: 9 } })[0] == [110, 555, 1085, 1130]
}

type FewSteps = Int where 0 <= it <= 2

test "a nozzle is held off just when some wind in the range would bring a strip into reach" (
  seed: u32,
  boom: Boom,
  wind: SetWind,
  speed_steps: FewSteps,
  turn_steps: FewSteps,
) {
  set_time_limit(120s)
  plan = Plan { ..one_puff(seed, boom, wind), margins: Margins { speed_steps, turn_steps } }
  mission = Mission(plan, :suggested)
  pose = mission.flight.poses.first() else return
  expect mission.is_open(:left, 0) == not is_unsafe(plan, pose, :left)
}

test "at the widest margins, each run of exposed ticks ends just where trying every wind says" (
  strip: Strip,
  from: Point,
  to: Point,
  boom: Boom,
  wind: SetWind,
  edge: Edge,
) {
  set_time_limit(120s)
  speed = [Key { at: 0, value: 1200 }]
  plan = Plan {
    ..top_row(),
    route: [from, to],
    strips: [strip],
    speed,
    boom,
    wind,
    margins: widest_margins,
  }

  flight = fly(plan.route, plan.speed, 0)
  land = survey(plan.outline, plan.strips)
  scene = Scene(plan, land)
  exposed = exposures(flight, :left, flight.poses.map(_ => true), edge, scene)
  for tick, pose in flight.poses {
    if tick > 0 and not exposed[tick - 1..min(tick + 2, exposed.size)].has(not exposed[tick]) {
      continue
    }

    expect exposed[tick]
      == winds_within_margins(plan).any(it => scene.endangers(pose, :left, it, edge))
  }
}

test "no lag in the range sprays a strip, and no burst could be a step longer" (
  seed: u32,
  lag: SetLag,
  lag_steps: LagSteps,
) {
  set_time_limit(120s)
  plan = Plan { ..busy_pass(seed, lag), margins: Margins { lag_steps } }
  mission = Mission(plan, :suggested)
  poses = fly(plan.route, plan.speed, 36).poses
  is_wet = poses.map(pose => mission.scene().endangers(pose, :left, plan.wind, :guarded))
  lags = lags_within_margin(plan)
  drawn = drawn_commands(:left, plan, mission.flight)
  commands = mission.commands(:left)
  for i, command in commands {
    expect is_dry(command, lags, is_wet)
    can_go_sooner = command.from > (commands.get(i - 1)?.to else -1) + 1
      and drawn.any(burst => burst.has(command.from + lag.opening - 1))
    expect not (can_go_sooner and is_dry(Span { ..command, from: command.from - 1 }, lags, is_wet))
    can_go_later = drawn.any(burst => burst.has(command.to + lag.closing))
    expect not (can_go_later and is_dry(Span { ..command, to: command.to + 1 }, lags, is_wet))
  }
}

fn is_dry(command: Span, lags: [Lag], is_wet: [Bool]) -> Bool {
  lags.all(lag => {
    (from, to) = (command.from + lag.opening, command.to + lag.closing)
    from >= to or not is_wet[from..to].has(true)
  })
}
