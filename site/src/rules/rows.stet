// Lays a back-and-forth flight path over a field.
import ./geometry { Point, map_height, map_width }
import ./plan { Plan }
import ./spray { main_drift }

// A place or a direction, measured along the rows and across them.
data Turned { along: F64, across: F64 }
data Heading { east: F64, south: F64 }

fn Heading.turn(self, x: F64, y: F64) -> Turned {
  Turned { along: x * @east + y * @south, across: y * @east - x * @south }
}

fn Heading.point_at(self, along: F64, across: F64) -> Point {
  Point.near(along * @east - across * @south, along * @south + across * @east)
}

// Each row has two waypoints. `left_out` counts the rows that would have been wholly off the map.
pub data Rows { waypoints: List<Point> = [], left_out: Int = 0 }

// The rows follow the field's longest edge, one swath apart, and sit upwind by as far as the spray
// drifts. There are none if the field has no outline.
pub fn lay_rows(plan: Plan) -> Rows {
  heading = longest_edge(plan.outline) else return Rows {}
  (drift_east, drift_south) = main_drift(plan.boom, plan.wind)

  // The field is measured from its own first corner, so that its floats round alike wherever it is.
  origin = plan.outline[0]
  corners = plan.outline.map(it => heading.turn(F64(it.x - origin.x), F64(it.y - origin.y)))
  shift = heading.turn(F64(origin.x) - drift_east, F64(origin.y) - drift_south)
  swath = F64(plan.boom.swath)

  // The drone turns far enough out that its boom doesn't swing over the field.
  headland = swath / 2.0 + 50.0
  var rows = Rows {}
  for across in row_places(corners, swath) {
    (start, end) = extent_of_row(corners, across, swath / 4.0) else continue
    (from, to) = (shift.along + start - headland, shift.along + end + headland)
    (first, last) = heading.ends_on_map(from, to, shift.across + across) else {
      rows.left_out += 1
      continue
    }

    is_outbound = rows.waypoints.size % 4 == 0
    rows.waypoints.append(if is_outbound { [first, last] } else { [last, first] })
  }

  rows
}

// Shortens a row along its own line to fit the map. There's none if no length of it is left.
fn Heading.ends_on_map(self, start: F64, end: F64, across: F64) -> (Point, Point)? {
  (east_from, east_to) = try extent_within(map_width, -across * @south, @east)
  (south_from, south_to) = try extent_within(map_height, across * @east, @south)
  (from, to) = (max(start, max(east_from, south_from)), min(end, min(east_to, south_to)))
  (first, last) = (@point_at(from, across), @point_at(to, across))
  if from < to and first != last { (first, last) } else { none }
}

// The distances along a row at which `origin + distance * rate` is from 0 to `size`.
fn extent_within(size: Int, origin: F64, rate: F64) -> (F64, F64)? {
  if rate != 0.0 {
    return extremes([-origin / rate, (F64(size) - origin) / rate])
  }

  // A row that runs right along the edge is on the map, whichever way its floats were rounded.
  if 0.0 <= origin.round() <= F64(size) { (-F64.infinity(), F64.infinity()) } else { none }
}

fn longest_edge(outline: [Point]) -> Heading? {
  if outline.size < 3 { return none }
  var heading: Heading? = none, longest = 0.0
  for i, from in outline {
    to = outline[(i + 1) % outline.size]
    length = from.distance_to(to)
    if length <= longest { continue }
    longest = length
    heading = Heading { east: F64(to.x - from.x) / length, south: F64(to.y - from.y) / length }
  }

  heading
}

fn row_places(corners: [Turned], swath: F64) -> List<F64> {
  (first, last) = extremes(corners.map(corner => corner.across)) else return []
  count = ((last - first) / swath).round().to_int_clamped(1, 100)
  List.filled_by(count, row => (first + last) / 2.0 + (F64(row) - F64(count - 1) / 2.0) * swath)
}

// Where the first nozzle enters the field, and where the last one leaves it.
fn extent_of_row(corners: [Turned], across: F64, nozzle_offset: F64) -> (F64, F64)? {
  lines = [across - nozzle_offset, across, across + nozzle_offset]
  extremes(lines.flat_map(line => crossings(corners, line)))
}

fn crossings(corners: [Turned], across: F64) -> List<F64> {
  var found = List<F64>()
  for i, from in corners {
    to = corners[(i + 1) % corners.size]
    if (from.across > across) == (to.across > across) { continue }
    found.push(
      from.along + (to.along - from.along) * (across - from.across) / (to.across - from.across)
    )
  }

  found
}

fn extremes(values: [F64]) -> (F64, F64)? { (try values.min(), try values.max()) }
