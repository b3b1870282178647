// Lays a back-and-forth flight path over a field.
import ./geometry { Point }
import ./plan { Plan }
import ./spray { main_drift }

// A place or a direction, measured along the rows and across them.
data Turned { along: F64, across: F64 }
data Heading { east: F64, south: F64 }

fn Heading.turn(self, x: F64, y: F64) -> Turned {
  Turned { along: x * @east + y * @south, across: y * @east - x * @south }
}

fn Heading.point_at(self, along: F64, across: F64) -> Point {
  Point.near(along * @east - across * @south, along * @south + across * @east)
}

// The rows follow the field's longest edge, one swath apart, and sit upwind by as far as the spray
// drifts. There are none if the field has no outline.
pub fn lay_rows(plan: Plan) -> List<Point> {
  heading = longest_edge(plan.outline) else return []
  (drift_east, drift_south) = main_drift(plan.boom, plan.wind)
  corners = plan.outline.map(it => heading.turn(F64(it.x) - drift_east, F64(it.y) - drift_south))
  swath = F64(plan.boom.swath)

  // The drone turns far enough out that its boom doesn't swing over the field.
  headland = swath / 2.0 + 50.0
  var waypoints = List<Point>()
  for across in row_places(corners, swath) {
    (start, end) = extent_of_row(corners, across, swath / 4.0) else continue
    ends = [heading.point_at(start - headland, across), heading.point_at(end + headland, across)]
    is_outbound = waypoints.size % 4 == 0
    waypoints.append(if is_outbound { [ends[0], ends[1]] } else { [ends[1], ends[0]] })
  }

  waypoints
}

fn longest_edge(outline: [Point]) -> Heading? {
  if outline.size < 3 { return none }
  var heading: Heading? = none, longest = 0.0
  for i, from in outline {
    to = outline[(i + 1) % outline.size]
    length = from.distance_to(to)
    if length <= longest { continue }
    longest = length
    heading = Heading { east: F64(to.x - from.x) / length, south: F64(to.y - from.y) / length }
  }

  heading
}

fn row_places(corners: [Turned], swath: F64) -> List<F64> {
  (first, last) = extremes(corners.map(corner => corner.across)) else return []
  count = ((last - first) / swath).round().to_int_clamped(1, 100)
  List.filled_by(count, row => (first + last) / 2.0 + (F64(row) - F64(count - 1) / 2.0) * swath)
}

// Where the first nozzle enters the field, and where the last one leaves it.
fn extent_of_row(corners: [Turned], across: F64, nozzle_offset: F64) -> (F64, F64)? {
  lines = [across - nozzle_offset, across, across + nozzle_offset]
  extremes(lines.flat_map(line => crossings(corners, line)))
}

fn crossings(corners: [Turned], across: F64) -> List<F64> {
  var found = List<F64>()
  for i, from in corners {
    to = corners[(i + 1) % corners.size]
    if (from.across > across) == (to.across > across) { continue }
    found.push(
      from.along + (to.along - from.along) * (across - from.across) / (to.across - from.across)
    )
  }

  found
}

fn extremes(values: [F64]) -> (F64, F64)? { (try values.min(), try values.max()) }
