// The wind and the lags are never known exactly, so each has a margin either way.
import json { Json }
import ./spray { Bearing, SetWind, Wind, WindSpeed }
import ./valve { Lag, SetLag }

// Margins are counted in steps. These are in cm/s and in degrees, and a lag's step is a tick.
pub const speed_step = 10
pub const turn_step = 5

pub const most_speed_steps = 30
pub const most_turn_steps = 9
pub const most_lag_steps = 6

pub type SpeedSteps = Int where 0 <= it <= most_speed_steps
pub type TurnSteps = Int where 0 <= it <= most_turn_steps
pub type LagSteps = Int where 0 <= it <= most_lag_steps

pub data Margins { speed_steps: SpeedSteps = 0, turn_steps: TurnSteps = 0, lag_steps: LagSteps = 0 }
pub Margins is Json

pub fn Margins.are_zero(self) -> Bool { self == Margins {} }

// Every combination of wind speed, direction, opening lag and closing lag within the margins.
pub data Range { wind: SetWind, lag: SetLag, margins: Margins }

pub spec fn Range.has_wind(self, wind: Wind) -> Bool {
  @has_speed(wind.speed) and @has_bearing(wind.from)
}

spec fn Range.has_speed(self, speed: Int) -> Bool {
  opaque
  any steps in -@margins.speed_steps..=@margins.speed_steps {
    speed == max(@wind.speed + 10 * steps, 0)
  }
}

spec fn Range.has_bearing(self, from: Int) -> Bool {
  opaque
  any steps in -@margins.turn_steps..=@margins.turn_steps {
    from == (@wind.from + 5 * steps).floor_mod(360)
  }
}

pub proof fn Range.has_steps(self, faster: Int, turn: Int) {
  require faster.abs() <= @margins.speed_steps, turn.abs() <= @margins.turn_steps
  claim @has_wind(Wind { speed: @speed_at(faster), from: @bearing_at(turn) })
}

pub spec fn Range.has_lag(self, lag: Lag) -> Bool {
  (lag.opening - @lag.opening).abs() <= @margins.lag_steps
    and (lag.closing - @lag.closing).abs() <= @margins.lag_steps
}

pub fn Range.speed_at(self, steps: Int) -> WindSpeed {
  require steps.abs() <= @margins.speed_steps

  max(@wind.speed + speed_step * steps, 0)
}

pub fn Range.bearing_at(self, steps: Int) -> Bearing {
  require steps.abs() <= @margins.turn_steps

  (@wind.from + turn_step * steps).floor_mod(360)
}

// How many steps the wind can drop by. The last of them may be a short one, to still air.
pub fn Range.steps_to_lull(self) -> SpeedSteps {
  min(@margins.speed_steps, @wind.speed.ceil_div(speed_step))
}

pub fn Range.winds(self) -> List<Wind> {
  claim every wind: Wind { result.has(wind) == @has_wind(wind) }

  (speeds, bearings) = (@speeds(), @bearings())
  speeds.flat_map(speed => bearings.map(from => Wind { speed, from }))
}

fn Range.speeds(self) -> List<WindSpeed> {
  claim every speed: WindSpeed { result.has(speed) == @has_speed(speed) }

  var speeds = List<WindSpeed>()
  for steps in -@margins.speed_steps..=@margins.speed_steps {
    if not speeds.has(@speed_at(steps)) { speeds.push(@speed_at(steps)) }
  }

  speeds
}

fn Range.bearings(self) -> List<Bearing> {
  claim every from: Bearing { result.has(from) == @has_bearing(from) }

  var bearings = List<Bearing>()
  for steps in -@margins.turn_steps..=@margins.turn_steps {
    invariant every from: Bearing {
      bearings.has(from) == any done in -@margins.turn_steps..steps {
        from == (@wind.from + 5 * done).floor_mod(360)
      }
    }

    bearings.push(@bearing_at(steps))
  }

  bearings
}

pub fn Range.shortest_lag(self) -> Lag {
  Lag {
    opening: max(@lag.opening - @margins.lag_steps, 0),
    closing: max(@lag.closing - @margins.lag_steps, 0),
  }
}

pub fn Range.longest_lag(self) -> Lag {
  Lag { opening: @lag.opening + @margins.lag_steps, closing: @lag.closing + @margins.lag_steps }
}

// A valve that opens soonest and closes latest sprays at every tick that any other in the range
// does.
pub fn Range.wettest_lag(self) -> Lag {
  Lag { opening: @shortest_lag().opening, closing: @longest_lag().closing }
}
