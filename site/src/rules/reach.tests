fn at(column: Int, row: Int) -> Square { Square { column, row } }

// Each character is a square, and "#" is one that's within reach.
fn picture(wet: [Square]) -> List<Text> {
  List.filled_by(4, row => {
    List.filled_by(7, column => if reaches(wet, [at(column, row)]) { "#" } else { "." }).join("")
  })
}

test "the reach has the ground between two squares, and none that it only borders on" {
  expect picture([at(1, 1), at(5, 1)]) == [".......", ".#####.", ".......", "......."]
  expect picture([at(0, 0), at(3, 3)]) == ["##.....", "###....", ".###...", "..##..."]
  expect picture([at(2, 2), at(2, 2)]) == [".......", ".......", "..#....", "......."]
  expect not reaches([], [at(0, 0)])
}

test "a square that only a line between two inner ones passes over is within reach" {
  corners = [at(0, 0), at(20, 0), at(0, 20)]
  expect not reaches(corners, [at(6, 4)])
  expect reaches(corners + [at(3, 4), at(9, 4)], [at(6, 4)])
}
