import ./geometry { distance_to_segment }
import ./samples { meters, one_pass }
import ./spray { Boom, SetWind, Wind }

fn waypoints_for(plan: Plan) -> List<Point> { lay_rows(plan).waypoints }

test "a 16 m field gets three rows of 5 m, which run 3 m past each end" {
  expect waypoints_for(one_pass()) == [
    meters(15, 23), meters(81, 23), meters(81, 28), meters(15, 28), meters(15, 33), meters(81, 33),
  ]
}

test "the rows sit upwind" {
  expect waypoints_for(Plan { ..one_pass(), wind: Wind { speed: 400, from: 0 } })[0]
    == meters(15, 22)
}

test "the rows follow the longest edge" {
  outline = [meters(10, 10), meters(20, 10), meters(20, 40), meters(10, 40)]
  expect waypoints_for(Plan { ..one_pass(), outline })[..2]
    == [Point { x: 1750, y: 700 }, Point { x: 1750, y: 4300 }]
}

test "a field with no area gets no rows" {
  outline: List<Point> =
    each([], [meters(1, 1), meters(9, 9)], [meters(1, 1), meters(1, 1), meters(1, 1)])
  expect lay_rows(Plan { ..one_pass(), outline }) == Rows { waypoints: [], left_out: 0 }
}

test "rows that meet the map's edge at a slant keep their direction" {
  rows =
    waypoints_for(Plan { ..one_pass(), outline: [meters(0, 0), meters(96, 56), meters(0, 56)] })
  expect rows.size == 20
  for row in rows.chunks(2) {
    slope = F64(row[1].y - row[0].y) / F64(row[1].x - row[0].x)
    expect slope.atan().to_degrees().is_near(30.26, 0.1)
  }
}

test "a row that runs past both sides of the map is shortened, and one right on its edge is kept" {
  outline = [meters(0, 46), meters(96, 46), meters(96, 56), meters(0, 56)]
  plan = Plan { ..one_pass(), outline, boom: Boom { swath: 500, height: 500 } }
  expect lay_rows(Plan { ..plan, wind: Wind { speed: 400, from: 180 } })
    == Rows { waypoints: [meters(0, 51), meters(96, 51), meters(96, 56), meters(0, 56)] }
}

test "a slanting field with no width gets no rows in the middle of the map either" {
  outline = [meters(36, 21), meters(36, 21).moved(1, 1), meters(36, 21)]
  expect lay_rows(Plan { ..one_pass(), outline }) == Rows {}
}

fn is_at_edge(point: Point) -> Bool { point.x is 0 | 9600 or point.y is 0 | 5600 }

test "on any field, the rows are parallel, whole swaths apart, and go back and forth" (
  a: Point,
  b: Point,
  c: Point,
  boom: Boom,
  wind: SetWind,
) {
  waypoints = waypoints_for(Plan { ..one_pass(), outline: [a, b, c], boom, wind })
  edges = [(a, b), (b, c), (c, a)]
  (from, to) = edges.min_by(edge => -edge.0.distance_to(edge.1)) else panic("there are three")

  // Each waypoint's distance along the longest edge, and across it.
  places = waypoints.map(point => {
    (run_x, run_y, length) = (to.x - from.x, to.y - from.y, from.distance_to(to))
    (
      F64(point.x * run_x + point.y * run_y) / length,
      F64(point.y * run_x - point.x * run_y) / length,
    )
  })

  // Rounding moves each of two points by up to 0.71 cm.
  swath = F64(boom.swath)
  for i, row in places.chunks(2) {
    expect row[0].1.is_near(row[1].1, 1.42) and (row[0].0 < row[1].0) == (i % 2 == 0)
    apart = row[0].1 - places[0].1
    expect apart.is_near((apart / swath).round() * swath, 1.42)
    if i > 0 { expect row[0].1 - places[2 * i - 1].1 > swath - 1.42 }
  }
}

test "a field's rows in a corner of the map are the parts of its inland rows that fit there" (
  a: Point,
  b: Point,
  c: Point,
  boom: Boom,
  wind: SetWind,
) {
  // The field fits in 24 m by 14, and is moved from the middle of the map.
  inland = [a, b, c].map(corner => meters(36, 21).moved(corner.x / 4, corner.y / 4))
  (east, south) = each((-3600, -2100), (3600, 2100))
  outline = inland.map(corner => corner.moved(east, south))
  whole = waypoints_for(Plan { ..one_pass(), outline: inland, boom, wind })
  Rows { waypoints: cut, left_out } = lay_rows(Plan { ..one_pass(), outline, boom, wind })
  expect cut.size + 2 * left_out == whole.size

  // Each waypoint is on a whole row, and it's at that row's end or else at the map's edge.
  for point in cut {
    back = point.moved(-east, -south)
    expect whole.chunks(2).any(row => distance_to_segment(back.x, back.y, row[0], row[1]) <= 1.42)
    expect is_at_edge(point) or whole.any(end => end.distance_to(back) <= 1.42)
  }

  // No row that has an end well within the map is lost.
  for end in whole {
    if not (2 <= end.x + east <= 9598 and 2 <= end.y + south <= 5598) { continue }
    expect cut.any(point => point.distance_to(end.moved(east, south)) <= 1.42)
  }
}
