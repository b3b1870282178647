// Everything that a person draws and sets. This is what's saved, and what Undo goes back through.
import json { Json }
import ./curve { FlowCurve, Gauge, Key, SpeedCurve }
import ./geometry { Point }
import ./land { Strip }
import ./margins { Margins, Range }
import ./route { Route, longest_route }
import ./spans { Span }
import ./spray { Boom, SetWind, Side, Wind }
import ./valve { Lag, SetLag }

pub const most_corners = 100
pub const most_strips = 30
pub const most_pause_ticks = 30

pub type Outline = List<Point> where it.size <= most_corners
pub type Strips = List<Strip> where it.size <= most_strips

// The stretches of the path where a nozzle should spray. Tracks are tied to the path and not to
// the clock, so that a change of speed doesn't move every later row's spray.
pub type Bursts = List<Span> where are_in_order(it)

pub type Speed = Int where Gauge.speed.least <= it <= Gauge.speed.most
pub type PauseTicks = Int where 0 <= it <= most_pause_ticks
pub type Liters = Int where 1 <= it <= 40
pub type LitersPerHectare = Int where 10 <= it <= 100

// Which switch times are flown.
pub table Timing | label: Str {
  drawn          | "As drawn"
  suggested      | "Suggested"
}

pub data Plan {
  outline: Outline,
  strips: Strips,
  route: Route,
  speed: SpeedCurve,
  flow: FlowCurve,
  left: Bursts,
  right: Bursts,
  boom: Boom,
  lag: SetLag,
  wind: SetWind,
  tank: Liters,
  target: LitersPerHectare,
  // New tracks are drafted for this speed. The flight itself goes by the speed track.
  cruise: Speed,
  margins: Margins = Margins {},
  // The suggested times never switch a nozzle on again any sooner than this after an "off".
  shortest_pause: PauseTicks = 0,
}

pub Plan is Json {
  is_saved = true
  version = 2

  fn upgrade(take old: PlanV1) -> Plan {
    Plan {
      outline: old.outline,
      strips: old.strips,
      route: old.route,
      speed: old.speed,
      flow: old.flow,
      left: old.left,
      right: old.right,
      boom: old.boom,
      lag: old.lag,
      wind: old.wind,
      tank: old.tank,
      target: old.target,
      cruise: top_speed(old.speed),
    }
  }
}

// A plan that was saved before the cruising speed was a setting.
data PlanV1 {
  outline: Outline,
  strips: Strips,
  route: Route,
  speed: SpeedCurve,
  flow: FlowCurve,
  left: Bursts,
  right: Bursts,
  boom: Boom,
  lag: SetLag,
  wind: SetWind,
  tank: Liters,
  target: LitersPerHectare,
}

pub PlanV1 is Json

pub fn top_speed(keys: SpeedCurve) -> Speed {
  claim keys.any(key => key.value == result) and keys.all(key => key.value <= result)

  var top: Speed = keys[0].value
  for key in keys { top = max(top, key.value) }

  top
}

fn are_in_order(bursts: [Span]) -> Bool {
  bursts.all(burst => 0 <= burst.from < burst.to <= longest_route)
    and max(bursts.size - 1, 0).all_below(i => bursts[i].to <= bursts[i + 1].from)
}

pub fn Plan.blank() -> Plan {
  Plan {
    outline: [],
    strips: [],
    route: [],
    speed: [Key { at: 0, value: 600 }],
    flow: [Key { at: 0, value: 360 }],
    left: [],
    right: [],
    boom: Boom { swath: 500, height: 200 },
    lag: Lag { opening: 12, closing: 8 },
    wind: Wind { speed: 0, from: 270 },
    tank: 8,
    target: 40,
    cruise: 600,
  }
}

pub fn Plan.range(self) -> Range { Range { wind: @wind, lag: @lag, margins: @margins } }

pub fn Plan.without_margins(self) -> Plan { Plan { ..self, margins: Margins {} } }

pub fn Plan.keys(self, gauge: Gauge) -> [Key] {
  match gauge {
    :speed => @speed
    :flow => @flow
  }
}

pub fn Plan.bursts(self, side: Side) -> [Span] {
  match side {
    :left => @left
    :right => @right
  }
}

expect are_in_order([Span { from: 0, to: 5 }, Span { from: 5, to: 9 }])
expect not are_in_order([Span { from: 0, to: 6 }, Span { from: 5, to: 9 }])
