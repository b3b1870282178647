// The flight path. Distances along it are in centimeters.
import ./geometry { Point }

// These keep the longest flight quick enough to work out again at each change.
pub const longest_route = 300_000
pub const most_waypoints = 200

pub type Along = Int where 0 <= it <= longest_route
pub type Route = List<Point> where it.size <= most_waypoints and length_of(it) <= longest_route

// How far along the path each waypoint is.
pub fn marks_of(waypoints: [Point]) -> List<Int> {
  var marks = List<Int>(), along = 0
  for i, waypoint in waypoints {
    if i > 0 {
      along += waypoints[i - 1].distance_to(waypoint).round().to_int_clamped()
    }

    marks.push(along)
  }

  marks
}

pub fn length_of(waypoints: [Point]) -> Int { marks_of(waypoints).last() else 0 }
