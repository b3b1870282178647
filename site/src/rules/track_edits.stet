// Changes to the tracks. A key or a burst never passes its neighbors, so it keeps its number.
import ./curve { Gauge, Key }
import ./plan { Plan }
import ./route { length_of }
import ./spans { Span }
import ./spray { Side }

// She can't add a burst of fewer centimeters than this, or shorten one to that.
const shortest_edited_burst = 20

// The part of a burst or a strip that's being moved.
pub type Grip = whole | start | end

fn with_keys(plan: Plan, gauge: Gauge, take keys: List<Key>) -> Plan {
  match gauge {
    :speed => Plan { ..plan, speed: keys }
    :flow => Plan { ..plan, flow: keys }
  }
}

fn with_bursts(plan: Plan, side: Side, take bursts: List<Span>) -> Plan {
  match side {
    :left => Plan { ..plan, left: bursts }
    :right => Plan { ..plan, right: bursts }
  }
}

pub fn move_key(plan: Plan, gauge: Gauge, i: Int, at: Int, value: Int) -> Plan {
  var keys: List<Key> = plan.keys(gauge)
  earliest = keys.get(i - 1)?.at else 0
  latest = keys.get(i + 1)?.at else max(length_of(plan.route), keys[i].at)
  keys[i] = Key { at: at.clamp(earliest, latest), value: value.clamp(gauge.least, gauge.most) }
  with_keys(plan, gauge, keys)
}

// Returns the new key's number too. It takes the place of a key that's already there, and at a
// step that's the last one, whose value the track has there.
pub fn add_key(plan: Plan, gauge: Gauge, at: Int, value: Int) -> (Plan, Int) {
  var keys: List<Key> = plan.keys(gauge)
  key = Key { at: at.clamp(0, length_of(plan.route)), value: value.clamp(gauge.least, gauge.most) }
  next = keys.partition_point(other => other.at <= key.at)
  i = if keys.get(next - 1)?.at == key.at { next - 1 } else { next }
  if i < next { keys[i] = key } else { keys.insert(i, key) }
  (with_keys(plan, gauge, keys), i)
}

// A track's only key can't be removed.
pub fn remove_key(plan: Plan, gauge: Gauge, i: Int) -> Plan? {
  var keys: List<Key> = plan.keys(gauge)
  if keys.size == 1 { return none }
  _ = keys.remove(i)
  with_keys(plan, gauge, keys)
}

pub fn move_burst(plan: Plan, side: Side, i: Int, grip: Grip, distance: Int) -> Plan {
  var bursts: List<Span> = plan.bursts(side)
  Span { from, to } = copy bursts[i]
  earliest = bursts.get(i - 1)?.to else 0
  latest = bursts.get(i + 1)?.from else max(length_of(plan.route), to)
  slack = max(to - from - shortest_edited_burst, 0)
  bursts[i] = match grip {
    :start => Span { from: from + distance.clamp(earliest - from, slack), to }
    :end => Span { from, to: to + distance.clamp(-slack, latest - to) }
    :whole => {
      shift = distance.clamp(earliest - from, latest - to)
      Span { from: from + shift, to: to + shift }
    }
  }

  with_bursts(plan, side, bursts)
}

// The new burst runs from `anchor` toward `other`, which may be on either side of it, as far as
// there's room. Returns its number too.
pub fn add_burst(plan: Plan, side: Side, anchor: Int, other: Int) -> (Plan, Int)? {
  var bursts: List<Span> = plan.bursts(side)
  i = bursts.partition_point(burst => burst.from < anchor)
  from = max(min(anchor, other), bursts.get(i - 1)?.to else 0)
  to = min(max(anchor, other), bursts.get(i)?.from else length_of(plan.route))
  if anchor < from or to - from < shortest_edited_burst { return none }
  bursts.insert(i, Span { from, to })
  (with_bursts(plan, side, bursts), i)
}

pub fn remove_burst(plan: Plan, side: Side, i: Int) -> Plan {
  var bursts: List<Span> = plan.bursts(side)
  _ = bursts.remove(i)
  with_bursts(plan, side, bursts)
}
