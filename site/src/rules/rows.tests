import ./samples { meters, one_pass }
import ./spray { Wind }

test "a 16 m field gets three rows of 5 m, which run 3 m past each end" {
  expect lay_rows(one_pass()) == [
    meters(15, 23), meters(81, 23), meters(81, 28), meters(15, 28), meters(15, 33), meters(81, 33),
  ]
}

test "the rows sit upwind" {
  expect lay_rows(Plan { ..one_pass(), wind: Wind { speed: 400, from: 0 } })[0] == meters(15, 22)
}

test "the rows follow the longest edge" {
  outline = [meters(10, 10), meters(20, 10), meters(20, 40), meters(10, 40)]
  expect lay_rows(Plan { ..one_pass(), outline })[..2]
    == [Point { x: 1750, y: 700 }, Point { x: 1750, y: 4300 }]
}

test "a field with no area gets no rows" {
  outline: List<Point> =
    each([], [meters(1, 1), meters(9, 9)], [meters(1, 1), meters(1, 1), meters(1, 1)])
  expect lay_rows(Plan { ..one_pass(), outline }) == []
}

test "rows that meet the map's edge at a slant keep their direction" {
  rows = lay_rows(Plan { ..one_pass(), outline: [meters(0, 0), meters(96, 56), meters(0, 56)] })
  expect rows.size == 20
  for row in rows.chunks(2) {
    slope = F64(row[1].y - row[0].y) / F64(row[1].x - row[0].x)
    expect slope.atan().to_degrees().is_near(30.26, 0.1)
  }
}
