// The parts of the map that only show things. They're drawn in centimeters.
import ../rules/flight { Pose }
import ../rules/geometry { Point, map_height, map_width }
import ../rules/run { Run }
import ../rules/spray { Side }

pub fn points_text(points: [Point]) -> Text { points.map(point => "{point.x},{point.y}").join(" ") }

pub view Grid() {
  <defs>
    <pattern id="ten-meters" width="1000" height="1000" patternUnits="userSpaceOnUse">
      <path class="grid-line" d="M 1000 0 V 1000 H 0"/>
    </pattern>
    <pattern
      id="hatch"
      width="90"
      height="90"
      patternUnits="userSpaceOnUse"
      patternTransform="rotate(45)"
    >
      <path class="hatch-line" d="M 45 0 V 90"/>
    </pattern>
  </defs>
  <rect width={map_width} height={map_height} fill="url(#ten-meters)"/>
  <g class="scale" transform="translate(1000 {map_height - 200})">
    <path d="M 0 -60 V 0 H 1000 V -60"/>
    <text x="500" y="-70">"10 m"</text>
  </g>
}

pub view Drone(run: Run) {
  pose = run.mission.flight.pose_at(run.tick) else return
  offset = run.mission.plan.boom.swath / 4

  // The drone is drawn heading east, so its left is up.
  <g class="drone" transform={placement(pose)}>
    for side in Side.all {
      if run.has_sprayed(side, run.tick - 1) {
        <ellipse
          class="fan {side.name}"
          cx="-30"
          cy={-side.leftward * F64(offset)}
          rx="70"
          ry={offset}
        />
      }
    }
    <path class="frame" d="M 0 {-offset} V {offset} M -85 -85 L 85 85 M -85 85 L 85 -85"/>
    for corner in 0..4 {
      <circle class="rotor" cx="85" cy="85" r="58" transform="rotate({corner * 90})"/>
    }
    <path class="body" d="M 80 0 L 20 42 H -55 V -42 H 20 Z"/>
  </g>
}

fn placement(pose: Pose) -> Text {
  degrees = pose.south.atan2(pose.east).to_degrees()
  "translate({pose.x.to_fixed(0)} {pose.y.to_fixed(0)}) rotate({degrees.to_fixed(0)})"
}
