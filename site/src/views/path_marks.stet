// The flight path, with its direction, and the part of it that's selected on the timeline.
import ../rules/flight { Flight }
import ../rules/geometry { Point }
import ../rules/spans { Span }
import ../rules/spray { Side, nozzle_place }
import ../state/editor
import ../state/results
import ../state/selection
import ./scenery { points_text }

// A leg that's shorter than this has no room for an arrow.
const shortest_marked_leg = 1000.0

pub view FlightPath() {
  <polyline class="route" points={points_text(editor.plan.route)}/>
  for i, to in editor.plan.route key i {
    from = editor.plan.route.get(i - 1) else continue
    if from.distance_to(to) < shortest_marked_leg { continue }

    // The middle of the leg is kept for the handle that adds a waypoint.
    at = from.halfway_to(from.halfway_to(to))
    degrees = F64(to.y - from.y).atan2(F64(to.x - from.x)).to_degrees()
    <path
      class="arrow"
      d="M -45 -55 L 15 0 L -45 55"
      transform="translate({at.x} {at.y}) rotate({degrees})"
    />
  }
  match selection.part {
    some(:key(gauge, i)) => if editor.plan.keys(gauge).get(i) is some(key) {
      <KeyRing along={key.at}/>
    }
    some(:burst(side, i)) => if editor.plan.bursts(side).get(i) is some(burst) {
      <polyline
        class="burst-line"
        points={points_text(nozzle_line(results.mission.flight, side, burst))}
      />
    }
    else => {}
  }
}

view KeyRing(along: Int) {
  pose = results.mission.flight.pose_at(results.mission.flight.tick_at(along)) else return

  <circle class="key-ring" cx={pose.point().x} cy={pose.point().y} r="130"/>
}

fn nozzle_line(flight: Flight, side: Side, burst: Span) -> List<Point> {
  flight.poses[flight.tick_at(burst.from)..flight.tick_at(burst.to)].map(pose => {
    (x, y) = nozzle_place(pose, side, editor.plan.boom)
    Point.near(x, y)
  })
}
