import ./geometry { Point }
import ./land { middle_of }

const boom = Boom { swath: 600, height: 200 }
const calm = Wind { speed: 0, from: 0 }
const eastward = Pose { along: 0, speed: 500, x: 4000.0, y: 3000.0, east: 1.0, south: 0.0 }

// Whether the middle of the spray is within 5 cm of a place.
fn centers_on(drops: Footprint, x: Int, y: Int) -> Bool {
  whole = drops.sum(drop => drop.weight)
  middle = Point {
    x: drops.sum(drop => drop.weight * middle_of(drop.cell).x) / whole,
    y: drops.sum(drop => drop.weight * middle_of(drop.cell).y) / whole,
  }

  middle.distance_to(Point { x, y }) <= 5.0
}

test "each nozzle sprays a quarter of the swath to its own side of the drone" {
  expect centers_on(footprint(eastward, :left, boom, calm), 4000, 2850)
  expect centers_on(footprint(eastward, :right, boom, calm), 4000, 3150)
  southward = Pose { ..eastward, east: 0.0, south: 1.0 }
  expect centers_on(footprint(southward, :left, boom, calm), 4150, 3000)
}

test "spray drifts downwind, and twice as far from twice the height" {
  // From 2 m the droplets take 0.25, 0.5 and 1 s to fall, which is 0.365 s on average.
  expect centers_on(footprint(eastward, :left, boom, Wind { speed: 400, from: 270 }), 4146, 2850)
  northerly = Wind { speed: 400, from: 0 }
  expect centers_on(footprint(eastward, :left, boom, northerly), 4000, 2996)
  expect centers_on(footprint(eastward, :left, Boom { ..boom, height: 400 }, northerly), 4000, 3142)
}

test "spray that blows over the map's edge is marked as off the map" {
  expect footprint(eastward, :left, boom, calm).all(drop => drop.off_map is none)
  at_edge = Pose { ..eastward, y: 0.0 }
  gale = Wind { speed: 800, from: 180 }
  expect footprint(at_edge, :left, boom, gale)
    .all(drop => drop.off_map is not none and drop.cell < columns)
}

test "spray always comes down somewhere" (at: Point, heading: Bearing, any_boom: Boom, wind: Wind) {
  angle = F64(heading).to_radians()
  pose = Pose { ..eastward, x: F64(at.x), y: F64(at.y), east: angle.cos(), south: angle.sin() }
  expect footprint(pose, :right, any_boom, wind).size > 30
}

test "at any heading, a fan lies across the path and is as wide as its half of the swath" (
  heading: Bearing,
  swath: Swath,
) {
  angle = F64(heading).to_radians()
  pose = Pose { ..eastward, east: angle.cos(), south: angle.sin() }
  drops = footprint(pose, :left, Boom { ..boom, swath }, calm)
  half_width = F64(swath) / 4.0
  var whole = 0.0, ahead_squared = 0.0, aside_squared = 0.0
  for drop in drops {
    (x, y) = (F64(middle_of(drop.cell).x) - pose.x, F64(middle_of(drop.cell).y) - pose.y)
    ahead = x * pose.east + y * pose.south
    aside = x * pose.south - y * pose.east - half_width
    whole += F64(drop.weight)
    ahead_squared += F64(drop.weight) * ahead * ahead
    aside_squared += F64(drop.weight) * aside * aside
  }

  // The blurs' mean square is 9,960 cm². The hill's variance is a seventh of that, and an even
  // spread's is a third of the square of its half width. The cells' size costs a few centimeters.
  expect (ahead_squared / whole).sqrt().is_near((9960.0 / 7.0).sqrt(), 3.0)
  expect (aside_squared / whole).sqrt()
    .is_near(((9960.0 + half_width * half_width) / 3.0).sqrt(), 3.0)
}

test "at each edge of the map, the spray is as it is in the middle, and what's over the edge is marked" {
  (right, down) = each((-80, 0), (112, 0), (0, -57), (0, 55), (-80, -57), (112, 55))
  at_edge = Pose { ..eastward, x: 4000.0 + 50.0 * F64(right), y: 3000.0 + 50.0 * F64(down) }
  moved = footprint(eastward, :left, boom, calm).map(drop => {
    (column, row) = (drop.cell % 192 + right, drop.cell / 192 + down)
    (nearest_column, nearest_row) = (min(max(column, 0), 191), min(max(row, 0), 111))
    Drop {
      cell: nearest_row * 192 + nearest_column,
      weight: drop.weight,
      off_map: if (column, row) == (nearest_column, nearest_row) {
        none
      } else {
        Square { column, row }
      },
    }
  })

  expect moved.any(drop => drop.off_map is not none) and moved.any(drop => drop.off_map is none)
  expect footprint(at_edge, :left, boom, calm) == moved
}

test "the faintest spray reaches as far whichever way the drone is flying" {
  // Fine droplets reach 1.7 m past the fan, which takes in 3 cells ahead and 6 to each side.
  (east, south) = each((1.0, 0.0), (0.0, 1.0), (-1.0, 0.0), (0.0, -1.0))
  drops = footprint(Pose { ..eastward, east, south }, :right, boom, calm)
  expect Set.of(drops.map(drop => drop.cell)).size == 6 * 12
}

test "the envelope cuts no drop off a fan, at any place and heading and in any wind" (
  at: Point,
  toward: Point,
  any_boom: Boom,
  wind: Wind,
  side: Side,
) {
  angle = F64(toward.y - 2800).atan2(F64(toward.x - 4800))
  (x, y) = (F64(at.x) + F64(toward.y % 10) / 10.0, F64(at.y) + F64(toward.x % 10) / 10.0)
  pose = Pose { ..eastward, x, y, east: angle.cos(), south: angle.sin() }
  var wet = List<Square>()
  for droplets in Droplets.all {
    Fan { middle, half_width, block, .. } = fan_of(droplets, pose, side, any_boom, wind)
    blur = droplets.blur
    for row in block.north - 2..block.south + 2 {
      for column in block.west - 2..block.east + 2 {
        (east, south) = (F64(50 * column + 25) - middle.x, F64(50 * row + 25) - middle.y)
        density = bump((east * pose.east + south * pose.south) / blur)
          * overlap(east * pose.south - south * pose.east, blur, half_width)
        if density * (droplets.share * 1e7 / (blur * blur)) >= 1.0 {
          wet.push(Square { column, row })
        }
      }
    }
  }

  expect footprint(pose, side, any_boom, wind).map(drop => drop.square()) == wet
}
