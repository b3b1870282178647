// Drawing a new field, path or buffer strip.
import widgets/toasts
import ../rules/autofill { with_route }
import ../rules/geometry { Point, map_height, map_width }
import ../rules/land { Strip, cell_size }
import ../rules/map_edits { add_strip }
import ../rules/parts { Part }
import ../rules/plan { Outline, Plan }
import ../rules/route { Route, length_of }
import ../rules/rows { lay_rows }
import ./drag
import ./editor
import ./gesture
import ./map_actions { refuse }
import ./playback
import ./saved
import ./tools { Tool }

const new_strip_width = 300

// A click within this many pixels of a point counts as a click on it.
const pixels_of_reach = 8.0

// The points that have been clicked. They aren't part of the plan until the sketch is finished.
pub var points = List<Point>()

pub live can_finish = match tools.current {
  :field => @points.size >= 3
  :path => length_of(@points) > 0
  else => false
}

pub fn choose(chosen: Tool) {
  if chosen == tools.current { return }
  gesture.cancel()
  tools.take_up(chosen)
  @points = []
}

pub fn point_under(event: PointerEvent) -> Point {
  Point.near(event.x / event.width * F64(map_width), event.y / event.height * F64(map_height))
}

pub fn snapped(point: Point) -> Point {
  half = cell_size / 2
  Point { x: (point.x + half).round_down(cell_size), y: (point.y + half).round_down(cell_size) }
}

pub fn press(event: PointerEvent) {
  if not drag.can_begin(event) { return }
  at = point_under(event)
  reach = pixels_of_reach / event.width * F64(map_width) + F64(cell_size) / 2.0
  if tools.current == :buffer {
    (plan, strip) = with_new_strip(snapped(at)) else return refuse()
    drag.begin(event, :part(strip, :end), plan)
    tools.take_up(:adjust)
  } else if event.touch or event.pen {
    // A touch may yet turn into a pinch or be interrupted, so it only counts once it's lifted.
    drag.begin(event, :tap(at, reach), saved.plan)
  } else {
    add_point(at, reach)
  }
}

pub fn lift(event: PointerEvent) {
  held = drag.of(event)?.held else return
  drag.finish(event)
  if held is :tap(at, reach) { add_point(at, reach) }
}

// This does for the keyboard what a click does.
pub fn press_at(at: Point) {
  match tools.current {
    :adjust => {}
    :field | :path => add_point(at, 0.0)
    :buffer => {
      (plan, strip) = with_new_strip(at) else return refuse()
      choose(:adjust)
      editor.apply(:plan(plan), strip)
    }
  }
}

// A field ends at its first corner or its last, and a path at its last, as with a double click.
fn add_point(at: Point, reach: F64) {
  ends = if tools.current == :field {
    [@points.first(), @points.last()]
  } else {
    [@points.last(), none]
  }

  if ends.any(end => end is some(point) and point.distance_to(at) <= reach) { return finish() }
  longer = @points + [snapped(at)]
  fits = if tools.current == :field {
    Outline.of(longer) is not none
  } else {
    Route.of(longer) is not none
  }

  if fits { @points = longer } else { refuse() }
}

// Gives the plan with a round strip added, and that strip.
fn with_new_strip(at: Point) -> (Plan, Part)? {
  plan = try add_strip(saved.plan, Strip { from: at, to: at, width: new_strip_width })
  (plan, :strip(saved.plan.strips.size))
}

pub fn remove_last_point() { _ = @points.pop() }

pub fn finish() {
  if not @can_finish { return }
  if tools.current == :field {
    saved.change(Plan { ..saved.plan, outline: @points })
  } else {
    use_route(@points)
  }

  choose(:adjust)
}

pub fn fill_field_with_rows() {
  rows = lay_rows(saved.plan)
  route = Route.of(rows.waypoints) else return refuse()
  if route.is_empty() and rows.left_out > 0 {
    return toasts.show("Every row would be off the map, so nothing has changed.", kind: :warning)
  }

  if route.is_empty() {
    return toasts.show("Draw a field first, and rows can be laid over it.")
  }

  use_route(route)
  choose(:adjust)
  if rows.left_out > 0 {
    count = rows.left_out.with_noun("row was", "rows were")
    toasts.show("{count} left out, for being off the map.", kind: :warning)
  }
}

fn use_route(route: Route) {
  saved.change(with_route(saved.plan, route))
  playback.reset()
  toasts.show("The tracks have been drafted afresh for the new path.")
}
