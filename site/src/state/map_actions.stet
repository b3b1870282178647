// What the pointer and the keys do to the things on the map.
import widgets/toasts
import ../rules/geometry { map_height, map_width }
import ../rules/land { narrowest_strip, widest_strip }
import ../rules/parts { Midpoint, Part }
import ../rules/plan { Plan, most_corners, most_strips }
import ../rules/route { longest_route, most_waypoints }
import ../rules/track_edits { Grip }
import ../rules/waypoint_moves { Moves }
import ./drag
import ./editor
import ./gesture

// Things move in steps of this many centimeters.
const step = 25

fn snapped(centimeters: F64) -> Int {
  (centimeters / F64(step)).round().to_int_clamped(-9999, 9999) * step
}

pub fn follow(event: PointerEvent) {
  current = drag.of(event) else return
  :part(part, grip) = current.held else return
  (right, down) = drag.travel(current, event)
  (east, south) = (snapped(right * F64(map_width)), snapped(down * F64(map_height)))

  // A waypoint stays where it last was while the path would be too long.
  (plan, moves) = moved(current.base, part, grip, east, south) else return
  gesture.preview(plan, moves: moves)
}

// The plan with a part moved, and if that's a waypoint, all of its moves so far.
fn moved(plan: Plan, part: Part, grip: Grip, east: Int, south: Int) -> (Plan, Moves?)? {
  :waypoint(i) = part else return (try part.moved_in(plan, grip, east, south), none)
  moves = try editor.moves_in(plan, i).moved(east, south)
  (moves.plan, moves)
}

pub fn shift(part: Part, grip: Grip, east: Int, south: Int) {
  (plan, moves) = moved(editor.plan, part, grip, east, south) else return refuse()
  editor.adjust(plan, part, moves: moves)
}

pub fn nudge(part: Part, grip: Grip, right: Int, down: Int) {
  shift(part, grip, right * step, down * step)
}

pub fn grab_midpoint(event: PointerEvent, midpoint: Midpoint) {
  added = midpoint.added_to(editor.saved) else return refuse()
  drag.begin(event, :part(midpoint.part, :whole), added)
}

pub fn add_midpoint(midpoint: Midpoint) {
  added = midpoint.added_to(editor.saved) else return refuse()
  editor.adjust(added, midpoint.part)
}

pub fn set_strip_width(i: Int, width: Int) {
  var plan = copy editor.plan
  plan.strips[i].width = width.clamp(narrowest_strip, widest_strip)
  editor.adjust(plan, :strip(i))
}

pub fn refuse() {
  toasts.show(
    "That's too much for one plan. It can have {most_corners} corners, {most_strips} buffers, "
      + "and a path of {most_waypoints} waypoints and {longest_route / 100} m.",
    kind: :warning,
  )
}
