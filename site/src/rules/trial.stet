// One wind and one pair of lags from a plan's range, picked to see what the same switches do there.
import ./margins { Range }
import ./mission { Mission }
import ./settings { Setting }
import ./spray { Side, Wind }
import ./valve { Lag }

pub table Dial | setting: Setting {
  wind_speed   | :wind_speed
  wind_from    | :wind_from
  opening      | :opening
  closing      | :closing
}

// A dial is moved by steps from the set value, so that a direction can go round north.
pub fn Dial.least(self, range: Range) -> Int {
  match self {
    :wind_speed => -range.steps_to_lull()
    :wind_from => -range.margins.turn_steps
    :opening => range.shortest_lag().opening - range.lag.opening
    :closing => range.shortest_lag().closing - range.lag.closing
  }
}

pub fn Dial.most(self, range: Range) -> Int {
  match self {
    :wind_speed => range.margins.speed_steps
    :wind_from => range.margins.turn_steps
    :opening | :closing => range.margins.lag_steps
  }
}

pub type Trial { pub readonly range: Range, steps: List<Int> }
  claim @steps.size == Dial.all.size
  claim every dial: Dial { dial.least(@range) <= @steps[Int(dial)] <= dial.most(@range) }

pub fn Trial.new(range: Range) -> Trial {
  claim result.range == range and result.wind() == range.wind and result.lag() == range.lag

  Trial { range, steps: List.filled(Dial.all.size, 0) }
}

pub fn Trial.steps_of(self, dial: Dial) -> Int { @steps[Int(dial)] }

pub fn Trial.turn(edit self, dial: Dial, wanted: Int) {
  claim @range == old @range
  claim if dial.least(@range) <= wanted <= dial.most(@range) { @steps_of(dial) == wanted }
  claim every other: Dial {
    other == dial or @steps_of(other) == (old self).steps_of(other)
  }

  @steps[Int(dial)] = wanted.clamp(dial.least(@range), dial.most(@range))
}

pub fn Trial.wind(self) -> Wind {
  claim @range.has_wind(result)

  Wind {
    speed: @range.speed_at(@steps_of(:wind_speed)),
    from: @range.bearing_at(@steps_of(:wind_from)),
  }
}

pub fn Trial.lag(self) -> Lag {
  claim @range.has_lag(result)

  Lag {
    opening: @range.lag.opening + @steps_of(:opening),
    closing: @range.lag.closing + @steps_of(:closing),
  }
}

// What a dial reads, in the unit of its setting.
pub fn Trial.value_of(self, dial: Dial) -> Int {
  match dial {
    :wind_speed => @wind().speed
    :wind_from => @wind().from
    :opening => @lag().opening
    :closing => @lag().closing
  }
}

// A trial only applies to a plan with the range that it was picked from.
pub fn tried(take mission: Mission, trial: Trial?) -> Mission {
  claim result.plan == old mission.plan and result.timing == old mission.timing
  claim every side: Side { result.commands(side) == (old mission).commands(side) }
  claim if trial is some(picked) and picked.range == result.plan.range() {
    result.wind == picked.wind() and result.lag == picked.lag()
  }

  if trial is some(picked) and picked.range == mission.plan.range() {
    mission.flown_in(picked.wind(), picked.lag())
  } else {
    mission
  }
}
