// What the pointer and the keys do to the things on the map.
import widgets/toasts
import ../rules/geometry { map_height, map_width }
import ../rules/land { narrowest_strip, widest_strip }
import ../rules/map_edits { move_corner, move_strip }
import ../rules/parts { Midpoint, Part }
import ../rules/plan { Plan, most_corners, most_strips }
import ../rules/route { longest_route, most_waypoints }
import ../rules/track_edits { Grip }
import ./drag
import ./editor
import ./gesture { Draft }
import ./saved
import ./waypoint_runs

// Things move in steps of this many centimeters.
const step = 25

fn snapped(centimeters: F64) -> Int {
  (centimeters / F64(step)).round().to_int_clamped(-9999, 9999) * step
}

pub fn follow(event: PointerEvent) {
  current = drag.of(event) else return
  :part(part, grip) = current.held else return
  if not part.is_on_map() { return }
  (right, down) = drag.travel(current, event)
  (east, south) = (snapped(right * F64(map_width)), snapped(down * F64(map_height)))

  // A waypoint stays where it last was while the path would be too long.
  gesture.preview(moved(current.base, part, grip, east, south) else return)
}

// Gives none if the move is refused, for making the path too long.
fn moved(plan: Plan, part: Part, grip: Grip, east: Int, south: Int) -> Draft? {
  match part {
    :corner(i) => :plan(move_corner(plan, i, plan.outline[i].moved(east, south)))
    :strip(i) => :plan(move_strip(plan, i, grip, east, south))
    :waypoint(i) => :waypoint(try waypoint_runs.moves_in(plan, i).moved(east, south))
    :key(_, _) | :burst(_, _) => panic("{part.label()} isn't on the map")
  }
}

pub fn shift(part: Part, grip: Grip, east: Int, south: Int) {
  draft = moved(editor.plan, part, grip, east, south) else return refuse()
  editor.apply(draft, part)
}

pub fn nudge(part: Part, grip: Grip, right: Int, down: Int) {
  shift(part, grip, right * step, down * step)
}

pub fn grab_midpoint(event: PointerEvent, midpoint: Midpoint) {
  added = midpoint.added_to(saved.plan) else return refuse()
  drag.begin(event, :part(midpoint.part, :whole), added)
}

pub fn add_midpoint(midpoint: Midpoint) {
  added = midpoint.added_to(saved.plan) else return refuse()
  editor.apply(:plan(added), midpoint.part)
}

pub fn set_strip_width(i: Int, width: Int) {
  var plan = copy editor.plan
  plan.strips[i].width = width.clamp(narrowest_strip, widest_strip)
  editor.apply(:plan(plan), :strip(i))
}

pub fn refuse() {
  toasts.show(
    "That's too much for one plan. It can have {most_corners} corners, {most_strips} buffers, "
      + "and a path of {most_waypoints} waypoints and {longest_route / 100} m.",
    kind: :warning,
  )
}
