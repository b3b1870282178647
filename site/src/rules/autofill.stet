// First drafts of the tracks, for a person to adjust.
import ./curve { FlowCurve, Gauge, Key, SpeedCurve }
import ./flight { Pose, fly }
import ./geometry { Point }
import ./plan { Bursts, Plan, top_speed }
import ./route { Route, marks_of }
import ./spans { Span, stretches }
import ./spray { Side, main_drift, nozzle_place }

const turning_speed = 250
const braking_distance = 1100

// A nozzle that's over the field for fewer centimeters than this gets no burst there.
const shortest_drafted_burst = 150

// Gives the plan a new path, with tracks to suit it. The flow is steady, and right for cruising.
pub fn with_route(plan: Plan, route: Route) -> Plan {
  flow: FlowCurve = [Key { at: 0, value: min(flow_for(plan.cruise, plan), Gauge.flow.most) }]
  routed = Plan { ..plan, route, flow }
  Plan {
    ..routed,
    speed: slowed_for_turns(routed),
    left: fitted_bursts(routed, :left),
    right: fitted_bursts(routed, :right),
  }
}

// The drone flies at the plan's cruising speed, and slows for each end and each sharp turn.
pub fn slowed_for_turns(plan: Plan) -> SpeedCurve {
  cruise = plan.cruise
  var keys = List<Key>()
  for i, mark in marks_of(plan.route) {
    if not is_sharp_turn(plan.route, i) { continue }
    if keys.last()?.at is some(last_turn) and mark - last_turn > 2 * braking_distance {
      keys.push(Key { at: last_turn + braking_distance, value: cruise })
      keys.push(Key { at: mark - braking_distance, value: cruise })
    }

    keys.push(Key { at: mark, value: min(turning_speed, cruise) })
  }

  if keys.size < 2 { [Key { at: 0, value: cruise }] } else { keys }
}

fn is_sharp_turn(waypoints: [Point], i: Int) -> Bool {
  if i == 0 or i == waypoints.size - 1 { return true }
  (before, here, after) = (waypoints[i - 1], waypoints[i], waypoints[i + 1])
  onward = (here.x - before.x) * (after.x - here.x) + (here.y - before.y) * (after.y - here.y)

  // This is the cosine of 30 degrees.
  F64(onward) <= 0.866 * before.distance_to(here) * here.distance_to(after)
}

// The flow from each nozzle that lays the target dose at a speed.
fn flow_for(speed: Int, plan: Plan) -> Int {
  (plan.target * speed * plan.boom.swath * 3 + 50_000) / 100_000
}

// The flow follows the speed, as far as the pump can.
pub fn matched_flow(plan: Plan) -> FlowCurve {
  plan.speed.map(key => Key { ..key, value: min(flow_for(key.value, plan), Gauge.flow.most) })
}

pub fn is_pump_too_small(plan: Plan) -> Bool {
  flow_for(top_speed(plan.speed), plan) > Gauge.flow.most
}

// A nozzle is on wherever the bulk of its spray would land inside the field's outline.
pub fn fitted_bursts(plan: Plan, side: Side) -> Bursts {
  // At 2 m/s there's a pose every 10 cm.
  flight = fly(plan.route, [Key { at: 0, value: 200 }], 0)
  (east, south) = main_drift(plan.boom, plan.wind)

  // Half a centimeter would round one way at the map's edge, and the other way inland.
  drift = (east.round(), south.round())
  stretches(flight.poses.map(pose => lands_on_field(pose, side, drift, plan)))
    .map(span => Span { from: flight.along_at(span.from), to: flight.along_at(span.to) })
    .filter(burst => burst.to - burst.from >= shortest_drafted_burst)
}

fn lands_on_field(pose: Pose, side: Side, drift: (F64, F64), plan: Plan) -> Bool {
  (x, y) = nozzle_place(pose, side, plan.boom)
  Point.at(x + drift.0, y + drift.1) is some(point) and point.is_inside(plan.outline)
}
