import ./samples { meters }

fn cells_in(land: Land, zone: Zone) -> Int { land.zones.count(it => it == zone) }

const ten_by_six = [meters(10, 10), meters(20, 10), meters(20, 16), meters(10, 16)]

test "a field has four cells to the square meter, whichever way round it's drawn" {
  expect cells_in(survey(ten_by_six, []), :field) == 240
  expect cells_in(survey(ten_by_six.reversed(), []), :field) == 240
}

test "the notch of an L-shaped field is outside it" {
  outline = [meters(0, 0), meters(4, 0), meters(4, 4), meters(8, 4), meters(8, 8), meters(0, 8)]
  land = survey(outline, [])
  expect cells_in(land, :field) == 48 * 4
  expect land.zone(cell_at(meters(6, 2))) == :outside
}

test "fewer than three corners enclose nothing" {
  corners = each(0, 1, 2)
  expect cells_in(survey([meters(1, 1), meters(30, 20)][..corners], []), :field) == 0
}

test "a strip takes its cells from the field, and a second one on top takes no more" {
  // It's 2 m wide, and the cells along each side touch it, so it takes 6 columns of 12 cells.
  strip = Strip { from: meters(15, 0), to: meters(15, 30), width: 200 }
  expect cells_in(survey(ten_by_six, [strip]), :field) == 240 - 72
  expect survey(ten_by_six, [strip, strip]) == survey(ten_by_six, [strip])
}

test "every point of a strip is in a cell that the strip touches" (
  strip: Strip,
  along: u8,
  degrees: u16,
) {
  // The points on the rim are the ones most likely to be missed.
  (share, angle) = (F64(along) / 255.0, F64(degrees).to_radians())
  radius = F64(strip.width) / 2.0
  point = Point.near(
    F64(strip.from.x) + share * F64(strip.to.x - strip.from.x) + radius * angle.cos(),
    F64(strip.from.y) + share * F64(strip.to.y - strip.from.y) + radius * angle.sin(),
  )
  expect strip.touches(cell_at(point))
}

test "the middle of a cell is in that cell" (cell: Cell) { expect cell_at(middle_of(cell)) == cell }

// Whether a point is within `reach` half-centimeters of a strip's middle line, with no rounding.
fn is_within(point: Point, reach: Int, strip: Strip) -> Bool {
  (run_x, run_y) = (strip.to.x - strip.from.x, strip.to.y - strip.from.y)
  (x, y) = (point.x - strip.from.x, point.y - strip.from.y)
  (onward, aside, run) =
    (x * run_x + y * run_y, x * run_y - y * run_x, run_x * run_x + run_y * run_y)
  if onward <= 0 { return 4 * (x * x + y * y) <= reach * reach }
  if onward >= run {
    return 4 * ((x - run_x).pow(2) + (y - run_y).pow(2)) <= reach * reach
  }

  4 * aside * aside <= reach * reach * run
}

// If any of a cell is in a strip, then so is a corner, or else its nearest point to an end.
fn overlaps(strip: Strip, cell: Cell) -> Bool {
  (left, top) = (cell % 192 * 50, cell / 192 * 50)
  corners = [(0, 0), (50, 0), (0, 50), (50, 50)].map(((x, y)) => Point { x: left + x, y: top + y })
  nearest = [strip.from, strip.to].map(end => Point {
    x: end.x.clamp(left, left + 50),
    y: end.y.clamp(top, top + 50),
  })

  (corners + nearest).any(point => is_within(point, strip.width, strip))
}

test "a strip takes every cell that it overlaps, and none whose middle is over 37 cm from it" (
  strip: Strip,
) {
  set_time_limit(120s)
  land = survey([], [strip])
  for cell in 0..cell_count {
    if land.zone(cell) == :buffer {
      expect is_within(middle_of(cell), strip.width + 2 * 37, strip)
    } else {
      expect not overlaps(strip, cell)
    }
  }
}

test "a strip takes a cell that it reaches only at the very corner" {
  // The corner at (10 m, 10 m) is 99 cm from the well's middle, along the cell's diagonal.
  well = Point { x: 930, y: 930 }
  expect Strip { from: well, to: well, width: 198 }.touches(cell_at(meters(10, 10)))
}

test "a triangular field has the cells that are on the same side of all its edges" (
  a: Point,
  b: Point,
  c: Point,
) {
  set_time_limit(120s)
  land = survey([a, b, c], [])
  for cell in 0..cell_count {
    at = middle_of(cell)
    sides = [(a, b), (b, c), (c, a)].map(
      ((from, to)) => (to.x - from.x) * (at.y - from.y) - (to.y - from.y) * (at.x - from.x)
    )

    // A middle that's right on an edge may go either way.
    if sides.has(0) { continue }
    expect (land.zone(cell) == :field) == (sides.all(it => it > 0) or sides.all(it => it < 0))
  }
}
