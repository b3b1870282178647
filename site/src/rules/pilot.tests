// A plain model of a person who flies what the page tells her. It shares no code with the valves
// or the list of switches.
import csv
import ./flight { Pose }
import ./land { GridLine }
import ./mission { Mission }
import ./plan { Plan }
import ./refills { Refill }
import ./replay { Replay }
import ./run { Run }
import ./spray { Side, Wind, footprint }
import ./valve { Lag }

pub data Order { tick: Int, side: Side, is_on: Bool }

pub fn read_orders(file: Str) -> List<Order> {
  csv.rows(file, ',')[1..].map(cells => Order {
    tick: ((cells[0].to_float() else panic("a time is a number")) * 20.0).round().to_int_clamped(),
    side: if cells[2] == "Left" { :left } else { :right },
    is_on: cells[3] == "On",
  })
}

// What she flies with the first load, and then with each refill. At a mark she switches on the
// nozzles that it names, and goes on with the list.
pub fn orders_for_each_load(listed: List<Order>, marks: [Refill]) -> List<List<Order>> {
  var loads: List<List<Order>> = [listed]
  for mark in marks {
    named = mark.sides.map(side => Order { tick: mark.resume_tick, side, is_on: true })
    loads.push(named + listed.filter(order => order.tick > mark.resume_tick))
  }

  loads
}

// The valve starts shut, and does each thing that it's told one lag later.
pub fn open_ticks(orders: [Order], side: Side, lag: Lag, end: Int) -> List<Int> {
  var ticks = List<Int>(), is_open = false
  for tick in 0..end {
    for order in orders {
      delay = if order.is_on { lag.opening } else { lag.closing }
      if order.side == side and order.tick + delay == tick { is_open = order.is_on }
    }

    if is_open { ticks.push(tick) }
  }

  ticks
}

// With other lags than the list was made for, one order can overtake another. The valve obeys the
// latest that has taken effect. So it stays shut only if an "off" takes effect no later than its
// "on", and otherwise sprays between the two.
pub fn open_ticks_in_any_lag(orders: [Order], side: Side, lag: Lag, end: Int) -> List<Int> {
  List.filled_by(end, tick => tick).filter(tick => {
    heard = orders.last_where(order => {
      order.side == side
        and order.tick + (if order.is_on { lag.opening } else { lag.closing }) <= tick
    })

    heard?.is_on == true
  })
}

// What she does to one nozzle's orders by hand. She strikes out each pause that's too short, unless
// it `is_needed` from its "off" to its "on". Then she puts off the "on", and strikes out any burst
// that this leaves too short for the valve.
pub fn struck_out(orders: [Order], plan: Plan, is_needed: fn(Int, Int) -> Bool) -> List<Order> {
  var kept = List<Order>(), rested_at = 0
  for pair in orders.chunks(2) {
    (on, off) = (pair[0], pair[1])
    before = orders.last_where(order => order.tick < on.tick)
    if before is some(last)
        and kept.last() == last
        and on.tick - last.tick < plan.shortest_pause
        and not is_needed(last.tick, on.tick) {
      _ = kept.pop()
    } else {
      tick = max(on.tick, rested_at)
      if off.tick - tick <= max(plan.lag.opening - plan.lag.closing, 0) { continue }
      kept.push(Order { ..on, tick })
    }

    kept.push(off)
    rested_at = off.tick + plan.shortest_pause
  }

  kept
}

// Every wind within a plan's margins. Some may come twice.
pub fn winds_within_margins(plan: Plan) -> List<Wind> {
  (faster, turn) = (10 * plan.margins.speed_steps, 5 * plan.margins.turn_steps)
  var winds = List<Wind>()
  for speed in plan.wind.speed - faster..=plan.wind.speed + faster by 10 {
    for from in plan.wind.from - turn..=plan.wind.from + turn by 5 {
      winds.push(Wind { speed: max(speed, 0), from: (from + 360) % 360 })
    }
  }

  winds
}

pub fn lags_within_margin(plan: Plan) -> List<Lag> {
  steps = plan.margins.lag_steps
  var lags = List<Lag>()
  for opening in max(plan.lag.opening - steps, 0)..=plan.lag.opening + steps {
    for closing in max(plan.lag.closing - steps, 0)..=plan.lag.closing + steps {
      lags.push(Lag { opening, closing })
    }
  }

  lags
}

// Whether spray would get at a strip, in any wind within the margins.
pub fn is_unsafe(plan: Plan, pose: Pose, side: Side) -> Bool {
  winds_within_margins(plan).any(wind => {
    would_wet_a_strip(plan, pose, side, wind)
      or (wind.speed > 0 and would_reach_a_strip(plan, pose, side, wind))
  })
}

pub fn wets_a_strip(mission: Mission, side: Side, tick: Int) -> Bool {
  would_wet_a_strip(mission.plan, mission.flight.poses[tick], side, mission.wind)
}

// A drop that's off the map is judged by the nearest cell.
pub fn would_wet_a_strip(plan: Plan, pose: Pose, side: Side, wind: Wind) -> Bool {
  footprint(pose, side, plan.boom, wind)
    .any(drop => plan.strips.any(strip => strip.touches(drop.cell)))
}

pub fn reaches_a_strip(mission: Mission, side: Side, tick: Int) -> Bool {
  would_reach_a_strip(mission.plan, mission.flight.poses[tick], side, mission.wind)
}

// Whether a square that a strip touches is wetted, or lies on a straight line between two that are.
fn would_reach_a_strip(plan: Plan, pose: Pose, side: Side, wind: Wind) -> Bool {
  var wet = List<(GridLine, GridLine)>()
  for drop in footprint(pose, side, plan.boom, wind) {
    square: (GridLine, GridLine) =
      drop.off_map.map(it => (it.column, it.row)) else (drop.cell % 192, drop.cell / 192)
    if not wet.has(square) { wet.push(square) }
  }

  (columns, rows) = (wet.map(it => it.0).sorted(), wet.map(it => it.1).sorted())
  for column in columns[0]..=columns[wet.size - 1] {
    for row in rows[0]..=rows[wet.size - 1] {
      if not plan.strips.any(strip => strip.touches_square(column, row)) { continue }
      for i, from in wet {
        if wet[i..].any(to => slides_over(from, to, (column, row))) { return true }
      }
    }
  }

  false
}

// A square slides from one place to another. It's over a third if it's level with it both ways at
// the same time.
fn slides_over(from: (Int, Int), to: (Int, Int), square: (Int, Int)) -> Bool {
  (east_from, east_to) = time_level(from.0, to.0, square.0)
  (south_from, south_to) = time_level(from.1, to.1, square.1)
  max(east_from, south_from) < min(east_to, south_to)
}

// The part of the slide, which lasts from 0 to 1, for which it's less than a square from `line`.
fn time_level(from: Int, to: Int, line: Int) -> (F64, F64) {
  if from == to {
    return (0.0, if from == line { 1.0 } else { 0.0 })
  }

  (one, other) = (F64(line - 1 - from) / F64(to - from), F64(line + 1 - from) / F64(to - from))
  (max(min(one, other), 0.0), min(max(one, other), 1.0))
}

// The nozzle, first tick and end of each stretch that only a far larger tank would have sprayed.
pub fn missed_stretches(end: Run) -> List<(Side, Int, Int)> {
  roomy = Mission(Plan { ..end.mission.plan, tank: 40 }, end.mission.timing)
  ample = Replay(roomy.flown_in(end.mission.wind, end.mission.lag)).end
  var run = Run(end.mission.value), missed = List<(Side, Int, Int)>()
  for tick in 0..end.tick {
    had_liquid = run.tank > 0
    run.advance_to(tick + 1)
    if had_liquid and run.tank == 0 { continue }
    for side in Side.all {
      if run.has_sprayed(side, tick) or not ample.has_sprayed(side, tick) { continue }
      match missed.find_where(it => it.0 == side and it.2 == tick) {
        some(i) => missed[i].2 = tick + 1
        none => missed.push((side, tick, tick + 1))
      }
    }
  }

  missed
}
