// The things in a plan that can be selected. Each is known by its place in its list.
import ./curve { Gauge }
import ./plan { Plan }
import ./spray { Side }
import ./track_edits { remove_burst, remove_key }

pub type Part = key(Gauge, Int) | burst(Side, Int)

pub fn Part.label(self) -> Text {
  match self {
    :key(gauge, i) => "{gauge.label} key {i + 1}"
    :burst(side, i) => "{side.label} burst {i + 1}"
  }
}

// The plan without this part, or none if it can't be removed.
pub fn Part.removed_from(self, plan: Plan) -> Plan? {
  match self {
    :key(gauge, i) => remove_key(plan, gauge, i)
    :burst(side, i) => remove_burst(plan, side, i)
  }
}
