// The things in a plan that can be selected. Each is known by its place in its list.
import ./curve { Gauge }
import ./geometry { Point }
import ./map_edits
import ./plan { Plan }
import ./spray { Side }
import ./track_edits { remove_burst, remove_key }

pub type Part = key(Gauge, Int) | burst(Side, Int) | corner(Int) | waypoint(Int) | strip(Int)

pub fn Part.label(self) -> Text {
  match self {
    :key(gauge, i) => "{gauge.label} key {i + 1}"
    :burst(side, i) => "{side.label} burst {i + 1}"
    :corner(i) => "Corner {i + 1}"
    :waypoint(i) => "Waypoint {i + 1}"
    :strip(i) => "Buffer {i + 1}"
  }
}

pub fn Part.is_on_map(self) -> Bool { self is :corner(_) | :waypoint(_) | :strip(_) }

// The plan without this part, or none if it can't be removed.
pub fn Part.removed_from(self, plan: Plan) -> Plan? {
  match self {
    :key(gauge, i) => remove_key(plan, gauge, i)
    :burst(side, i) => remove_burst(plan, side, i)
    :corner(i) => map_edits.remove_corner(plan, i)
    :waypoint(i) => map_edits.remove_waypoint(plan, i)
    :strip(i) => map_edits.remove_strip(plan, i)
  }
}

// Where a corner or a waypoint is.
pub fn Part.point_in(self, plan: Plan) -> Point? {
  match self {
    :corner(i) => plan.outline.get(i)
    :waypoint(i) => plan.route.get(i)
    else => none
  }
}

// A corner or a waypoint that could be added halfway along a line.
pub data Midpoint { part: Part, at: Point }

pub fn Part.midpoints_beside(self, plan: Plan) -> List<Midpoint> {
  here = @point_in(plan) else return []
  match self {
    :corner(i) => [-1, 1].map(step => {
      neighbor = plan.outline[(i + step).floor_mod(plan.outline.size)]
      Midpoint { part: :corner(max(i, i + step)), at: here.halfway_to(neighbor) }
    })
    :waypoint(i) => [-1, 1].filter_map(step => {
      neighbor = try plan.route.get(i + step)
      Midpoint { part: :waypoint(max(i, i + step)), at: here.halfway_to(neighbor) }
    })
    else => []
  }
}

pub fn Midpoint.added_to(self, plan: Plan) -> Plan? {
  match @part {
    :corner(i) => map_edits.insert_corner(plan, i, @at)
    :waypoint(i) => map_edits.insert_waypoint(plan, i, @at)
    else => none
  }
}
