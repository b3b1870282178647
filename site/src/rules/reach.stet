// A nozzle's reach is the squares of the grid that its drops wet, and all the ground on a straight
// line between any two of them. Real droplets come in every size, and would land there too.
import ./land { Block, Square }

spec data Share { part: Int, whole: Int }

// A square is slid in a straight line from `from` to `to`. When it has gone a share of the way, it
// overlaps `square`.
spec fn overlaps_at(share: Share, square: Square, from: Square, to: Square) -> Bool {
  Share { part, whole } = share
  0 <= part <= whole
    and -whole < whole * (square.column - from.column) - part * (to.column - from.column) < whole
    and -whole < whole * (square.row - from.row) - part * (to.row - from.row) < whole
}

spec fn lies_between(square: Square, from: Square, to: Square) -> Bool {
  opaque
  any share: Share { overlaps_at(share, square, from, to) }
}

pub spec fn is_in_reach(square: Square, wet: [Square]) -> Bool {
  opaque
  any from in wet {
    any to in wet { lies_between(square, from, to) }
  }
}

// Whether the reach takes in any of some squares.
pub fn reaches(wet: [Square], squares: [Square]) -> Bool {
  claim result == any square in squares { is_in_reach(square, wet) }

  // Trying every line is slow. The corners of the reach nearly always settle it.
  corners = corners_of(wet)
  var near: List<Square> = squares
  for i, corner in corners {
    invariant every square in near { squares.has(square) }
    invariant every square in squares {
      if is_in_reach(square, wet) { near.has(square) }
    }

    next = corners[(i + 1) % corners.size]
    near = not_beyond(near, wet, next.row - corner.row, corner.column - next.column)
  }

  near.any(square => is_on_a_line(square, corners)) or near.any(square => is_on_a_line(square, wet))
}

// Leaves out the squares that are wholly further in some direction than all the wet ones.
fn not_beyond(squares: [Square], wet: [Square], east: Int, south: Int) -> List<Square> {
  claim every square in result { squares.has(square) }
  claim every square in squares {
    if is_in_reach(square, wet) { result.has(square) }
  }

  var furthest = Int.min_value()
  for at, square in wet {
    invariant every earlier in wet[..at] { along(earlier, east, south) <= furthest }

    furthest = max(furthest, along(square, east, south))
  }

  proof reach_stays_behind(wet, east, south, furthest)
  not_past(squares, east, south, furthest)
}

// Leaves out the squares that are wholly further in some direction than `furthest`.
pub fn not_past(squares: [Square], east: Int, south: Int, furthest: Int) -> List<Square> {
  claim every square: Square {
    result.has(square) == (squares.has(square) and is_behind(square, east, south, furthest))
  }

  limit = furthest + max(east.abs() + south.abs(), 1)
  squares.filter(square => along(square, east, south) < limit)
}

pub spec fn is_behind(square: Square, east: Int, south: Int, furthest: Int) -> Bool {
  square.column * east + square.row * south < furthest + max(east.abs() + south.abs(), 1)
}

pub proof fn reach_stays_behind(wet: [Square], east: Int, south: Int, furthest: Int) {
  require every square in wet { square.column * east + square.row * south <= furthest }
  claim every square: Square {
    if is_in_reach(square, wet) { is_behind(square, east, south, furthest) }
  }

  prove every square: Square {
    every from in wet {
      every to in wet {
        if lies_between(square, from, to) { is_behind(square, east, south, furthest) }
      }
    }
  } by {
    line_stays_behind(square, from, to, east, south, furthest)
  }
}

fn along(square: Square, east: Int, south: Int) -> Int { square.column * east + square.row * south }

// A line gets no further than its ends do, and what it overlaps is less than a square beyond it.
proof fn line_stays_behind(
  square: Square,
  from: Square,
  to: Square,
  east: Int,
  south: Int,
  furthest: Int,
) {
  require lies_between(square, from, to)
  require from.column * east + from.row * south <= furthest
  require to.column * east + to.row * south <= furthest

  spec limit = furthest + max(east.abs() + south.abs(), 1)
  claim square.column * east + square.row * south < limit

  prove every share: Share {
    if overlaps_at(share, square, from, to) { square.column * east + square.row * south < limit }
  } by {
    Share { part, whole } = share
    x = whole * (square.column - from.column) - part * (to.column - from.column)
    y = whole * (square.row - from.row) - part * (to.row - from.row)
    prove x * east <= (whole - 1) * east.abs()
    prove y * south <= (whole - 1) * south.abs()

    // The sliding square's place is a weighted mean of the two ends.
    prove (whole - part) * (from.column * east + from.row * south) <= (whole - part) * furthest
    prove part * (to.column * east + to.row * south) <= part * furthest
  }
}

fn is_on_a_line(square: Square, ends: [Square]) -> Bool {
  claim result == is_in_reach(square, ends)

  ends.any(from => ends.any(to => is_between(square, from, to)))
}

fn is_between(square: Square, from: Square, to: Square) -> Bool {
  claim result == lies_between(square, from, to)

  proof between_by_turn(square, from, to)
  min(from.column, to.column) <= square.column <= max(from.column, to.column)
    and min(from.row, to.row) <= square.row <= max(from.row, to.row)
    and turn(from, to, square).abs() < max(steps(from, to), 1)
}

// The slide comes closest to a square when it has gone as many steps as that is from the start.
proof fn between_by_turn(square: Square, from: Square, to: Square) {
  spec is_level = min(from.column, to.column) <= square.column <= max(from.column, to.column)
    and min(from.row, to.row) <= square.row <= max(from.row, to.row)
  spec is_close = turn(from, to, square).abs() < max(steps(from, to), 1)
  claim lies_between(square, from, to) == (is_level and is_close)

  if is_level and is_close {
    prove overlaps_at(
      Share { part: steps(from, square), whole: max(steps(from, to), 1) },
      square,
      from,
      to,
    )
  }
}

// This is positive if `square` is to the right of the line from `from` to `to`.
fn turn(from: Square, to: Square, square: Square) -> Int {
  (to.column - from.column) * (square.row - from.row)
    - (to.row - from.row) * (square.column - from.column)
}

// The corners of a band that's stretched round the squares, going clockwise.
fn corners_of(wet: [Square]) -> List<Square> {
  claim every corner in result { wet.has(corner) }

  start = wet.min_by(square => (square.row, square.column)) else return []
  var corners: List<Square> = [start]
  loop {
    here = corners[corners.size - 1]
    var next = here
    for square in wet {
      side = turn(here, next, square)
      if side < 0 or (side == 0 and steps(here, square) > steps(here, next)) { next = square }
    }

    if next == start { return corners }
    corners.push(next)
  }
}

fn steps(from: Square, to: Square) -> Int {
  (to.column - from.column).abs() + (to.row - from.row).abs()
}

// The reach has every wet square, and stays within any block that holds those.
pub proof fn reach_is_within(block: Block, wet: [Square]) {
  require every square in wet { block.has(square) }
  claim every square in wet { is_in_reach(square, wet) }
  claim every square: Square {
    if is_in_reach(square, wet) { block.has(square) }
  }

  prove every square in wet { lies_between(square, square, square) } by {
    between_by_turn(square, square, square)
  }

  prove every square: Square {
    every from in wet {
      every to in wet {
        if lies_between(square, from, to) { block.has(square) }
      }
    }
  }
}
