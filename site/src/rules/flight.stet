// Where the drone is at each tick, as it follows the path at the speeds on the speed track.
import ./curve { SpeedCurve, value_at }
import ./geometry { Point }
import ./route { length_of, marks_of }
import ./valve { Delay, ticks_per_second }

// `east` and `south` are the drone's heading, as a step of length 1.
pub data Pose { along: Int, speed: Int, x: F64, y: F64, east: F64, south: F64 }

pub fn Pose.point(self) -> Point { Point.near(@x, @y) }

pub data Flight { poses: List<Pose>, length: Int }

// The two flights differ only in that the other may hover for longer at its end.
pub spec fn Flight.is_start_of(self, other: Flight) -> Bool {
  @length == other.length
    and @poses.size <= other.poses.size
    and (every tick, pose in @poses { identical(pose, other.poses[tick]) })
    and every tick in @poses.size..other.poses.size { other.poses[tick].along == @length }
}

// The drone hovers at the last waypoint for `hover` ticks, while its valves close.
pub fn fly(waypoints: [Point], speeds: SpeedCurve, hover: Delay) -> Flight {
  (marks, length) = (marks_of(waypoints), length_of(waypoints))
  if length == 0 { return Flight { poses: [], length } }
  var poses = poses_under_way(waypoints, marks, speeds, length)
  poses.grow_by(hover, pose_on(waypoints, marks, length, 0))
  Flight { poses, length }
}

fn poses_under_way(
  waypoints: [Point],
  marks: [Int],
  speeds: SpeedCurve,
  length: Int,
) -> List<Pose> {
  var poses = List<Pose>()

  // Adding up the speeds, and dividing afterward, loses nothing to rounding.
  var speeds_so_far = 0
  while speeds_so_far / ticks_per_second < length {
    along = speeds_so_far / ticks_per_second
    speed = value_at(speeds, along)
    poses.push(pose_on(waypoints, marks, along, speed))
    speeds_so_far += speed
  }

  poses
}

pub proof fn hovering_only_adds(
  waypoints: [Point],
  speeds: SpeedCurve,
  hover: Delay,
  longer: Delay,
) {
  require hover <= longer
  require fly(waypoints, speeds, hover) returns _, fly(waypoints, speeds, longer) returns _
  claim fly(waypoints, speeds, hover).is_start_of(fly(waypoints, speeds, longer))
}

fn pose_on(waypoints: [Point], marks: [Int], along: Int, speed: Int) -> Pose {
  // The path's very end belongs to the last leg that has any length.
  inside = min(along, marks[marks.size - 1] - 1)
  end = marks.partition_point(mark => mark <= inside)
  (from, to) = (waypoints[end - 1], waypoints[end])
  (run_x, run_y) = (F64(to.x - from.x), F64(to.y - from.y))
  share = F64(along - marks[end - 1]) / F64(marks[end] - marks[end - 1])
  Pose {
    along,
    speed,
    x: F64(from.x) + share * run_x,
    y: F64(from.y) + share * run_y,
    east: run_x / from.distance_to(to),
    south: run_y / from.distance_to(to),
  }
}

pub fn Flight.ticks(self) -> Size { @poses.size }

// The first tick at which the drone has come this far.
pub fn Flight.tick_at(self, along: Int) -> Int {
  @poses.partition_point(pose => pose.along < along)
}

pub fn Flight.along_at(self, tick: Int) -> Int { @poses.get(max(tick, 0))?.along else @length }

// Once the flight is over, the drone stays where it ended. There's no pose if there's no path.
pub fn Flight.pose_at(self, tick: Int) -> Pose? { @poses.get(min(tick, @poses.size - 1)) }
