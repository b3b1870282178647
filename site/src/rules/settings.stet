// The numbers in a plan that are set with sliders.
import ./margins { most_lag_steps, most_speed_steps, most_turn_steps, speed_step, turn_step }
import ./plan { Plan, most_pause_ticks }
import ./valve { longest_delay, tick_ms }

pub table Setting | label: Str              | least: Int | most: Int        | step: Int {
  wind_speed      | "Wind speed"            | 0          | 800              | 10
  wind_from       | "Wind from"             | 0          | 355              | 5
  opening         | "Opening lag"           | 0          | longest_delay    | 1
  closing         | "Closing lag"           | 0          | longest_delay    | 1
  shortest_pause  | "Shortest pause"        | 0          | most_pause_ticks | 1
  swath           | "Swath"                 | 300        | 800              | 10
  height          | "Height"                | 100        | 500              | 10
  cruise          | "Cruising speed"        | 100        | 1200             | 10
  tank            | "Tank"                  | 1          | 40               | 1
  target          | "Target dose"           | 10         | 100              | 1
  speed_margin    | "Wind speed margin"     | 0          | most_speed_steps | 1
  turn_margin     | "Wind direction margin" | 0          | most_turn_steps  | 1
  lag_margin      | "Lag margin"            | 0          | most_lag_steps   | 1
}

pub fn Setting.value_in(self, plan: Plan) -> Int {
  match self {
    :wind_speed => plan.wind.speed
    :wind_from => plan.wind.from
    :opening => plan.lag.opening
    :closing => plan.lag.closing
    :shortest_pause => plan.shortest_pause
    :swath => plan.boom.swath
    :height => plan.boom.height
    :cruise => plan.cruise
    :tank => plan.tank
    :target => plan.target
    :speed_margin => plan.margins.speed_steps
    :turn_margin => plan.margins.turn_steps
    :lag_margin => plan.margins.lag_steps
  }
}

pub fn Setting.applied(self, take plan: Plan, wanted: Int) -> Plan {
  claim if @least <= wanted <= @most { @value_in(result) == wanted }
  claim every other: Setting {
    other == self or other.value_in(result) == other.value_in(old plan)
  }

  // No setting changes a track by itself.
  claim result.speed == old plan.speed and result.flow == old plan.flow
  claim result.left == old plan.left and result.right == old plan.right

  value = wanted.clamp(@least, @most)
  match self {
    :wind_speed => plan.wind.speed = value
    :wind_from => plan.wind.from = value
    :opening => plan.lag.opening = value
    :closing => plan.lag.closing = value
    :shortest_pause => plan.shortest_pause = value
    :swath => plan.boom.swath = value
    :height => plan.boom.height = value
    :cruise => plan.cruise = value
    :tank => plan.tank = value
    :target => plan.target = value
    :speed_margin => plan.margins.speed_steps = value
    :turn_margin => plan.margins.turn_steps = value
    :lag_margin => plan.margins.lag_steps = value
  }

  plan
}

const compass: List<Text> = ["N", "NE", "E", "SE", "S", "SW", "W", "NW"]

pub fn Setting.text_in(self, plan: Plan) -> Text { @text_of(@value_in(plan)) }

pub fn Setting.text_of(self, value: Int) -> Text {
  match self {
    :wind_speed => "{(F64(value) / 100.0).to_fixed(1)} m/s"
    // An older plan's top speed may fall between two steps of the slider.
    :cruise => "{(F64(value) / 100.0).to_fixed(if value % 10 == 0 { 1 } else { 2 })} m/s"
    :wind_from => "{value}° {compass[(value + 22) / 45 % 8]}"
    :opening | :closing | :shortest_pause | :lag_margin => "{value * tick_ms} ms"
    :swath | :height => "{(F64(value) / 100.0).to_fixed(1)} m"
    :tank => "{value} L"
    :target => "{value} L/ha"
    :speed_margin => "{(F64(value * speed_step) / 100.0).to_fixed(1)} m/s"
    :turn_margin => "{value * turn_step}°"
  }
}
