// Changes to the field, the path and the buffer strips. One that would pass a limit gives none.
import ./autofill { with_route }
import ./curve { Key, part_of }
import ./geometry { Point, map_height, map_width }
import ./land { Strip }
import ./plan { Outline, Plan, Strips }
import ./route { Route, marks_of }
import ./spans { Span }
import ./track_edits { Grip }

pub fn move_corner(take plan: Plan, i: Int, to: Point) -> Plan {
  plan.outline[i] = to
  plan
}

pub fn insert_corner(plan: Plan, i: Int, at: Point) -> Plan? {
  Plan { ..plan, outline: try Outline.of(inserted(plan.outline, i, at)) }
}

// What's left of a triangle would have no area, so it goes too.
pub fn remove_corner(plan: Plan, i: Int) -> Plan {
  Plan { ..plan, outline: if plan.outline.size > 3 { removed(plan.outline, i) } else { [] } }
}

pub fn move_waypoint(plan: Plan, i: Int, to: Point) -> Plan? {
  require 0 <= i < plan.route.size

  // Back where it was, a waypoint has changed nothing.
  claim if to == plan.route[i] { result == plan }
  claim if result is some(moved) { moved.route.size == plan.route.size and moved.route[i] == to }

  if to == plan.route[i] { return plan }
  route = try Route.of(inserted(removed(plan.route, i), i, to))
  with_tracks_stretched(plan, route, marks_of(plan.route), marks_of(route))
}

// The bursts that a move of a waypoint squeezes to nothing, if it gives this route.
pub fn lost_bursts(plan: Plan, route: Route) -> List<Span> {
  if route == plan.route { return [] }
  (before, after) = (marks_of(plan.route), marks_of(route))
  (plan.left + plan.right).filter(burst => stretched_bursts([burst], before, after).is_empty())
}

// The new waypoint goes between two others.
pub fn insert_waypoint(plan: Plan, i: Int, at: Point) -> Plan? {
  require 0 < i < plan.route.size

  route = try Route.of(inserted(plan.route, i, at))
  with_tracks_stretched(plan, route, marks_of(plan.route), removed(marks_of(route), i))
}

pub fn remove_waypoint(plan: Plan, i: Int) -> Plan? {
  if plan.route.size <= 2 { return with_route(plan, []) }
  route = try Route.of(removed(plan.route, i))
  with_tracks_stretched(plan, route, removed(marks_of(plan.route), i), marks_of(route))
}

// The tracks stretch and shrink with each leg, so that changing one row leaves the others alone.
// `before` and `after` say how far along the same waypoints were, and now are.
fn with_tracks_stretched(plan: Plan, route: Route, before: [Int], after: [Int]) -> Plan {
  Plan {
    ..plan,
    route,
    speed: stretched_curve(plan.speed, before, after),
    flow: stretched_curve(plan.flow, before, after),
    left: stretched_bursts(plan.left, before, after),
    right: stretched_bursts(plan.right, before, after),
  }
}

fn stretched_curve(keys: [Key], before: [Int], after: [Int]) -> List<Key> {
  part_of(keys, before[0], before[before.size - 1])
    .map(key => Key { ..key, at: stretched(key.at, before, after) })
}

fn stretched_bursts(bursts: [Span], before: [Int], after: [Int]) -> List<Span> {
  bursts
    .map(it => Span {
      from: stretched(it.from, before, after),
      to: stretched(it.to, before, after),
    })
    .filter(burst => burst.from < burst.to)
}

fn stretched(along: Int, before: [Int], after: [Int]) -> Int {
  end = before.partition_point(mark => mark <= along)
  if end == 0 { return 0 }
  start = end - 1
  if end == before.size { return after[start] }
  after[start]
    + (along - before[start]) * (after[end] - after[start]) / (before[end] - before[start])
}

pub fn add_strip(plan: Plan, strip: Strip) -> Plan? {
  Plan { ..plan, strips: try Strips.of(inserted(plan.strips, plan.strips.size, strip)) }
}

pub fn remove_strip(plan: Plan, i: Int) -> Plan { Plan { ..plan, strips: removed(plan.strips, i) } }

pub fn move_strip(take plan: Plan, i: Int, grip: Grip, east: Int, south: Int) -> Plan {
  Strip { from, to, width } = copy plan.strips[i]
  plan.strips[i] = match grip {
    :start => Strip { from: from.moved(east, south), to, width }
    :end => Strip { from, to: to.moved(east, south), width }
    :whole => {
      // The strip keeps its shape when it meets the map's edge.
      x = east.clamp(-min(from.x, to.x), map_width - max(from.x, to.x))
      y = south.clamp(-min(from.y, to.y), map_height - max(from.y, to.y))
      Strip { from: from.moved(x, y), to: to.moved(x, y), width }
    }
  }

  plan
}

fn inserted<T: Copy>(items: [T], i: Int, item: T) -> List<T> {
  var changed: List<T> = items
  changed.insert(i, item)
  changed
}

fn removed<T: Copy>(items: [T], i: Int) -> List<T> {
  var changed: List<T> = items
  _ = changed.remove(i)
  changed
}
