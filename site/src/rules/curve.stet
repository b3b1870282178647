// A value, such as the speed, that changes along the path in straight lines from key to key.
import json { Json }
import ./route { Along }

// Values are in hundredths of the unit that people see.
pub table Gauge | label: Str | unit: Str | least: Int | most: Int | step: Int {
  speed         | "Speed"    | "m/s"     | 100        | 1200      | 10
  flow          | "Flow"     | "L/min"   | 0          | 800       | 5
}

pub data Key { at: Along, value: Int }
pub Key is Json

pub type SpeedCurve = List<Key> where is_curve(it, :speed)
pub type FlowCurve = List<Key> where is_curve(it, :flow)

pub fn is_curve(keys: [Key], gauge: Gauge) -> Bool {
  not keys.is_empty()
    and keys.all(key => gauge.least <= key.value <= gauge.most)
    and (keys.size - 1).all_below(i => keys[i].at <= keys[i + 1].at)
}

// The value is level before the first key and after the last.
pub fn value_at(keys: [Key], along: Int) -> Int {
  require not keys.is_empty()

  next = keys.partition_point(key => key.at <= along)
  if next == 0 { return keys[0].value }
  before = keys[next - 1]
  after = keys.get(next) else return before.value
  before.value + (after.value - before.value) * (along - before.at) / (after.at - before.at)
}

// The part of a curve from one place to another. It gets a key at each end where it's cut.
pub fn part_of(keys: [Key], from: Along, to: Along) -> List<Key> {
  var part = keys.filter(key => from <= key.at <= to)
  if keys.any(key => key.at < from) and part.first()?.at != from {
    part.insert(0, Key { at: from, value: value_at(keys, from) })
  }

  if keys.any(key => key.at > to) and part.last()?.at != to {
    part.push(Key { at: to, value: value_at(keys, to) })
  }

  part
}

const ramp = [Key { at: 100, value: 600 }, Key { at: 300, value: 200 }]

expect [0, 100, 150, 300, 900].map(along => value_at(ramp, along)) == [600, 600, 500, 200, 200]
expect value_at([Key { at: 5, value: 1 }, Key { at: 5, value: 9 }], 5) == 9
expect is_curve(ramp, :speed) and not is_curve(ramp.reversed(), :speed) and not is_curve([], :flow)
expect not is_curve([Key { at: 0, value: 0 }], :speed)
