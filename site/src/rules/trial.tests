import random
import ./coverage { Grade, coverage_of }
import ./curve { Key }
import ./dry_stretches { dry_stretches_of }
import ./flight { fly }
import ./flying { flown, listed_orders }
import ./ledger { Ledger }
import ./list_notes { bursts_left_out }
import ./margins { Margins }
import ./pilot {
  lags_within_margin, missed_stretches, open_ticks_in_any_lag, orders_for_each_load,
  winds_within_margins, would_wet_a_strip,
}
import ./plan { PauseTicks, Plan }
import ./refills { refills_of }
import ./samples { busy_pass, row_over_creek, top_row }
import ./spray { Side }
import ./spans { Span }
import ./switch_table { rows_of }
import ./valve { SetLag }

fn trial_of(plan: Plan, steps: [Int]) -> Trial {
  var trial = Trial(plan.range())
  for i, dial in Dial.all { trial.turn(dial, steps[i]) }

  trial
}

fn random_trial(plan: Plan, seed: u32) -> Trial {
  var rng = random.new(seed)
  range = plan.range()
  trial_of(
    plan,
    Dial.all.map(dial => dial.least(range) + rng.below(dial.most(range) - dial.least(range) + 1)),
  )
}

test "the dials reach every wind and lag in the range, and no other" (range: Range) {
  plan = Plan { ..top_row(), wind: range.wind, lag: range.lag, margins: range.margins }
  var winds = Set<Wind>(), lags = Set<Lag>()
  for one in -32..=32 {
    for other in -11..=11 {
      trial = trial_of(plan, [one, other, one, other])
      winds.add(trial.wind())
      lags.add(trial.lag())
    }
  }

  expect winds == Set.of(winds_within_margins(plan)) and lags == Set.of(lags_within_margin(plan))
}

test "a trial's lags change how long the valves spray, and the final hover" {
  plan = Plan { ..row_over_creek(), margins: Margins { lag_steps: 2 } }
  late_to_close = flown(plan, :suggested, trial: trial_of(plan, [0, 0, -2, 2]))
  expect (late_to_close.tick, late_to_close.tank) == (277, 6_872_000)
  late_to_open = flown(plan, :suggested, trial: trial_of(plan, [0, 0, 2, -2]))
  expect (late_to_open.tick, late_to_open.tank) == (273, 6_968_000)
}

test "a trial's resume mark goes by its own opening lag" {
  flow = [Key { at: 0, value: 600 }]
  plan = Plan { ..row_over_creek(), flow, tank: 1, margins: Margins { lag_steps: 2 } }
  marks = [none, some(trial_of(plan, [0, 0, -2, 2]))].map(trial => {
    end = flown(plan, :suggested, trial: trial)
    (refills_of(end).map(it => (it.resume_tick, it.restart.along - it.resume.along)), end.tank)
  })

  expect marks[0] == ([(122, 360)], 200_000) and marks[1] == ([(122, 300)], 120_000)
}

test "a short burst gives no spray in a trial whose \"off\" takes effect before its \"on\"" {
  // The burst is three ticks long, and each lag is wrong by two.
  left = [Span { from: 3000, to: 3090 }]
  plan = Plan { ..top_row(), left, margins: Margins { lag_steps: 2 } }
  expect flown(plan, :suggested).sprayed(:left) == [Span { from: 100, to: 103 }]
  expect flown(plan, :suggested, trial: trial_of(plan, [0, 0, 2, -2])).sprayed(:left) == []
}

test "a trial doesn't apply to a plan with another range" {
  plan = Plan { ..top_row(), margins: Margins { lag_steps: 2 } }
  expect tried(Mission(top_row(), :suggested), trial_of(plan, [0, 0, 2, 2])).lag == plan.lag
}

test "as drawn, a trial leaves what a plan that's set to its conditions does" (
  seed: u32,
  margins: Margins,
) {
  set_time_limit(120s)
  plan = Plan { ..busy_pass(seed, top_row().lag), margins }
  trial = random_trial(plan, seed)
  end = flown(plan, :drawn, trial: trial)
  direct = flown(Plan { ..plan, wind: trial.wind(), lag: trial.lag() }, :drawn)
  expect end.ground == direct.ground and refills_of(end) == refills_of(direct)
  expect end.tick == direct.tick and end.tank == direct.tank
}

test "in a trial the buffers stay dry, the totals add up and the list is the same" (
  seed: u32,
  lag: SetLag,
  margins: Margins,
  pause: PauseTicks,
) {
  set_time_limit(120s)
  plan = Plan { ..busy_pass(seed, lag), margins, shortest_pause: each(0, pause) }
  planned = Mission(plan, :suggested)
  end = flown(plan, :suggested, trial: random_trial(plan, seed))
  expect Ledger(end).in_buffers == 0
  expect end.ground.amounts.sum() + end.ground.off_map + end.tank == end.loaded
  expect Grade.all.sum(grade => coverage_of(end).cells(grade)) == 192 * 112
  expect dry_stretches_of(end).map(it => (it.side, it.ticks.from, it.ticks.to))
    == missed_stretches(end)
  expect rows_of(end.mission) == rows_of(planned)
  expect bursts_left_out(end.mission) == bursts_left_out(planned)
}

test "the file, from the start or from any mark, wets no strip in other conditions from the range" (
  seed: u32,
  lag: SetLag,
  margins: Margins,
  are_marks_a_trials: Bool,
  pause: PauseTicks,
) {
  set_time_limit(120s)
  plan = Plan { ..busy_pass(seed, lag), margins, shortest_pause: each(0, pause) }
  marks_trial = if are_marks_a_trials { some(random_trial(plan, seed / 2)) } else { none }
  marks = refills_of(flown(plan, :suggested, trial: marks_trial))
  starts = orders_for_each_load(listed_orders(Mission(plan, :suggested)), marks)
  real = random_trial(plan, seed)
  poses = fly(plan.route, plan.speed, real.lag().closing).poses
  for side in Side.all {
    is_wet = poses.map(pose => would_wet_a_strip(plan, pose, side, real.wind()))
    for orders in starts {
      expect not open_ticks_in_any_lag(orders, side, real.lag(), poses.size)
        .any(tick => is_wet[tick])
    }
  }
}
