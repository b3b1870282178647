fn meters(x: Int, y: Int) -> Point { Point { x: x * 100, y: y * 100 } }

fn cells_in(land: Land, zone: Zone) -> Int { land.zones.count(it => it == zone) }

const ten_by_six = [meters(10, 10), meters(20, 10), meters(20, 16), meters(10, 16)]

test "a field has four cells to the square meter, whichever way round it's drawn" {
  expect cells_in(survey(ten_by_six, []), :field) == 240
  expect cells_in(survey(ten_by_six.reversed(), []), :field) == 240
}

test "the notch of an L-shaped field is outside it" {
  outline = [meters(0, 0), meters(4, 0), meters(4, 4), meters(8, 4), meters(8, 8), meters(0, 8)]
  land = survey(outline, [])
  expect cells_in(land, :field) == 48 * 4
  expect land.zone(cell_at(meters(6, 2))) == :outside
}

test "fewer than three corners enclose nothing" {
  corners = each(0, 1, 2)
  expect cells_in(survey([meters(1, 1), meters(30, 20)][..corners], []), :field) == 0
}

test "a strip takes its cells from the field, and a second one on top takes no more" {
  // It's 2 m wide, and the cells along each side touch it, so it takes 6 columns of 12 cells.
  strip = Strip { from: meters(15, 0), to: meters(15, 30), width: 200 }
  expect cells_in(survey(ten_by_six, [strip]), :field) == 240 - 72
  expect survey(ten_by_six, [strip, strip]) == survey(ten_by_six, [strip])
}

test "every point of a strip is in a cell that the strip touches" (
  strip: Strip,
  along: u8,
  degrees: u16,
) {
  // The points on the rim are the ones most likely to be missed.
  (share, angle) = (F64(along) / 255.0, F64(degrees).to_radians())
  radius = F64(strip.width) / 2.0
  point = Point.near(
    F64(strip.from.x) + share * F64(strip.to.x - strip.from.x) + radius * angle.cos(),
    F64(strip.from.y) + share * F64(strip.to.y - strip.from.y) + radius * angle.sin(),
  )
  expect strip.touches(cell_at(point))
}

test "the middle of a cell is in that cell" (cell: Cell) { expect cell_at(middle_of(cell)) == cell }
