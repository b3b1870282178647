// A plain model of a person who flies what the page tells her. It shares no code with the valves
// or the list of switches.
import csv
import ./mission { Mission }
import ./spray { Side, footprint }
import ./valve { Lag }

pub data Order { tick: Int, side: Side, is_on: Bool }

pub fn read_orders(file: Str) -> List<Order> {
  csv.rows(file, ',')[1..].map(cells => Order {
    tick: ((cells[0].to_float() else panic("a time is a number")) * 20.0).round().to_int_clamped(),
    side: if cells[2] == "Left" { :left } else { :right },
    is_on: cells[3] == "On",
  })
}

// The valve starts shut, and does each thing that it's told one lag later.
pub fn open_ticks(orders: [Order], side: Side, lag: Lag, end: Int) -> List<Int> {
  var ticks = List<Int>(), is_open = false
  for tick in 0..end {
    for order in orders {
      delay = if order.is_on { lag.opening } else { lag.closing }
      if order.side == side and order.tick + delay == tick { is_open = order.is_on }
    }

    if is_open { ticks.push(tick) }
  }

  ticks
}

pub fn wets_a_strip(mission: Mission, side: Side, tick: Int) -> Bool {
  plan = mission.plan
  footprint(mission.flight.poses[tick], side, plan.boom, plan.wind)
    .any(drop => plan.strips.any(strip => strip.touches(drop.cell)))
}
