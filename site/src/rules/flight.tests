import ./curve { Key }

fn steady(speed: Int) -> SpeedCurve { [Key { at: 0, value: speed }] }

const corner = [Point { x: 1000, y: 1000 }, Point { x: 3000, y: 1000 }, Point { x: 3000, y: 2000 }]

test "30 m at 5 m/s takes 6 s, and turns the corner after 4 s" {
  flight = fly(corner, steady(500), 0)
  expect flight.ticks() == 120 and flight.tick_at(2000) == 80
  expect flight.poses[40]
    == Pose { along: 1000, speed: 500, x: 2000.0, y: 1000.0, east: 1.0, south: 0.0 }
  expect flight.poses[100]
    == Pose { along: 2500, speed: 500, x: 3000.0, y: 1500.0, east: 0.0, south: 1.0 }
}

test "slowing down makes the rest of the flight later" {
  speeds: SpeedCurve = [Key { at: 2000, value: 500 }, Key { at: 2000, value: 100 }]
  expect fly(corner, speeds, 0).ticks() == 80 + 200
}

test "the drone hovers over the last waypoint" {
  flight = fly(corner, steady(500), 4)
  expect flight.ticks() == 124
  expect flight.poses[120..].all(pose => pose.point() == corner[2] and pose.speed == 0)
}

test "a path with no length has no flight" {
  waypoints: List<Point> = each([], [corner[0]], [corner[0], corner[0]])
  flight = fly(waypoints, steady(500), 4)
  expect flight.ticks() == 0 and flight.pose_at(0) is none
}

test "a waypoint that's repeated changes nothing" {
  repeated = [corner[0], corner[0], corner[1], corner[1], corner[2], corner[2]]
  expect fly(repeated, steady(730), 2) == fly(corner, steady(730), 2)
}

test "a slanting leg is flown in a straight line, facing along it" {
  // The leg goes 30 m west and 40 m north, so it's 50 m long.
  flight = fly([Point { x: 4000, y: 5000 }, Point { x: 1000, y: 1000 }], steady(500), 0)
  expect flight.ticks() == 200
  for tick, pose in flight.poses {
    expect pose.point() == Point { x: 4000 - 15 * tick, y: 5000 - 20 * tick }
    expect pose.east.is_near(-0.6, 1e-9) and pose.south.is_near(-0.8, 1e-9)
  }
}
