import test_tabs { BrowserTab, css }
import ./figures { track_reading }
import ./pages { open_with }
import ./rules/curve { Key }
import ./rules/plan { Plan }
import ./rules/samples { ditch_at, one_pass }

with test_tabs

// The sample flight lasts this long, with the hover at its end.
const ticks = 288.0

// The ticks at which each bar is drawn to start and to end.
fn bars(tab: BrowserTab, selector: Str) -> List<(F64, F64)> {
  lane = tab.bounding_box(css("#lane-left"))
  tab.bounding_boxes(css(selector)).map(
    bar => (
      ((bar.x - lane.x) / lane.width * ticks).round(),
      ((bar.x + bar.width - lane.x) / lane.width * ticks).round(),
    )
  )
}

test "as drawn the spray comes late, and with the suggested times the signal goes early" {
  tab = open_with(Plan { ..one_pass(), right: [] })
  expect bars(tab, "#lane-left .burst") == [(40.0, 240.0)]
  expect bars(tab, "#lane-left .signal") == [(40.0, 240.0)]
  expect bars(tab, "#lane-left .spray") == [(52.0, 248.0)]
  expect tab.count(css("#lane-right div")) == 0
  tab.click("Suggested")
  expect bars(tab, "#lane-left .signal") == [(28.0, 232.0)]
  expect bars(tab, "#lane-left .spray") == [(40.0, 240.0)]
}

test "spray that reaches a buffer is marked, and the suggested times leave that part out" {
  // The ditch's outer cells have their middles at 46.75 and 49.25 m, and fine spray reaches 1.7 m.
  // So the drone is too close from 45.05 to 50.95 m, which is from tick 131 to tick 149.
  tab = open_with(Plan { ..one_pass(), strips: [ditch_at(48)] })
  expect bars(tab, "#lane-left .hit") == [(131.0, 150.0)]
  tab.click("Suggested")
  expect bars(tab, "#lane-left .spray") == [(40.0, 131.0), (150.0, 240.0)]
  expect tab.count(css(".lane .hit")) == 0
}

test "each track shows its reading at the playhead" {
  speed = [Key { at: 3000, value: 600 }, Key { at: 3000, value: 300 }]
  tab = open_with(Plan { ..one_pass(), speed, flow: [Key { at: 0, value: 180 }] })
  tab.type("Playhead", "80")
  expect tab.texts(css(".name small")) == ["6.00 m/s", "1.80 L/min", "on", "on", "20 L/ha"]
  tab.type("Playhead", "200")
  expect tab.texts(css(".name small")) == ["3.00 m/s", "1.80 L/min", "on", "on", "40 L/ha"]
  tab.type("Playhead", "10")
  expect track_reading(tab, "Left nozzle") == "off" and track_reading(tab, "Right nozzle") == "off"
  expect track_reading(tab, "Final dose") == "0 L/ha"
}

// How high a lane's line is, halfway across, as a percentage.
fn middle_height(tab: BrowserTab, lane: Str) -> F64? {
  points = try tab.attribute(css("{lane} polyline"), "points")
  middle = try points.words().list().first_where(point => point.starts_with("50.00,"))
  100.0 - (try middle.replace("50.00,", "").to_float())
}

test "the lines are drawn at the heights of their values" {
  tab = open_with(one_pass())
  expect middle_height(tab, ".speed") == 50.0 and middle_height(tab, ".flow") == 45.0

  // The lane's top is 88 L/ha. From cell to cell, a steady pass is within 1 L/ha of its 40.
  expect 39.0 <= (middle_height(tab, ".dose") else 0.0) * 0.88 <= 41.0
}
