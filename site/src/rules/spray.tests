import ./geometry { Point }
import ./land { middle_of }

const boom = Boom { swath: 600, height: 200 }
const calm = Wind { speed: 0, from: 0 }
const eastward = Pose { along: 0, speed: 500, x: 4000.0, y: 3000.0, east: 1.0, south: 0.0 }

// Whether the middle of the spray is within 5 cm of a place.
fn centers_on(drops: Footprint, x: Int, y: Int) -> Bool {
  whole = drops.sum(drop => drop.weight)
  middle = Point {
    x: drops.sum(drop => drop.weight * middle_of(drop.cell).x) / whole,
    y: drops.sum(drop => drop.weight * middle_of(drop.cell).y) / whole,
  }

  middle.distance_to(Point { x, y }) <= 5.0
}

test "each nozzle sprays a quarter of the swath to its own side of the drone" {
  expect centers_on(footprint(eastward, :left, boom, calm), 4000, 2850)
  expect centers_on(footprint(eastward, :right, boom, calm), 4000, 3150)
  southward = Pose { ..eastward, east: 0.0, south: 1.0 }
  expect centers_on(footprint(southward, :left, boom, calm), 4150, 3000)
}

test "spray drifts downwind, and twice as far from twice the height" {
  // From 2 m the droplets take 0.25, 0.5 and 1 s to fall, which is 0.365 s on average.
  expect centers_on(footprint(eastward, :left, boom, Wind { speed: 400, from: 270 }), 4146, 2850)
  northerly = Wind { speed: 400, from: 0 }
  expect centers_on(footprint(eastward, :left, boom, northerly), 4000, 2996)
  expect centers_on(footprint(eastward, :left, Boom { ..boom, height: 400 }, northerly), 4000, 3142)
}

test "spray that blows over the map's edge is marked as off the map" {
  expect footprint(eastward, :left, boom, calm).all(drop => not drop.is_off_map)
  at_edge = Pose { ..eastward, y: 0.0 }
  gale = Wind { speed: 800, from: 180 }
  expect footprint(at_edge, :left, boom, gale).all(drop => drop.is_off_map and drop.cell < columns)
}

test "spray always comes down somewhere" (at: Point, heading: Bearing, any_boom: Boom, wind: Wind) {
  angle = F64(heading).to_radians()
  pose = Pose { ..eastward, x: F64(at.x), y: F64(at.y), east: angle.cos(), south: angle.sin() }
  expect footprint(pose, :right, any_boom, wind).size > 30
}
