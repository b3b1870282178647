import json
import test_tabs { BrowserTab, css, open_tab, wait }
import ./figures { liquid, score, tank, trial_limits, trial_reading, verdict }
import ./pages { is_untouched, listed, open_file, open_for_touch, open_with, saved_plan, slide }
import ./rules/curve { Key }
import ./rules/margins { Margins }
import ./rules/plan { Plan }
import ./rules/samples { creek, creek_along, row_over_creek, top_row, widest_margins }
import ./rules/spray { Boom, Wind }

with test_tabs

const late_valves = Plan { ..row_over_creek(), margins: Margins { lag_steps: 2 } }

const breezy = Plan {
  ..top_row(),
  wind: Wind { speed: 200, from: 180 },
  margins: Margins { speed_steps: 20 },
}

fn open_trial(plan: Plan) -> BrowserTab {
  tab = open_with(plan)
  tab.click("Suggested")
  tab.click("Try other conditions")
  tab
}

fn is_trial(tab: BrowserTab) -> Bool { tab.is_visible("This is a trial") }

fn landed(tab: BrowserTab) -> (Text, Text) {
  (liquid(tab, "On the field"), liquid(tab, "Outside it"))
}

test "a trial flies the same switches with other lags, and leaves the list and the plan alone" {
  set_time_limit(120s)
  tab = open_trial(late_valves)
  expect is_trial(tab)
  expect tab.texts(css(".trial label strong")) == ["0.0 m/s", "270° W", "600 ms", "400 ms"]
  (opening, closing, end, left) =
    each(("home", "end", "0:13.85", "6.872 L"), ("end", "home", "0:13.65", "6.968 L"))
  tab.press_in("Trial opening lag", opening)
  tab.press_in("Trial closing lag", closing)
  expect tab.texts(css(".clock strong")) == [end]
  expect liquid(tab, "of that, in buffers") == "none" and tank(tab) == left
  expect tab.count(css(".cost")) == 0 and tab.is_disabled("Undo")
  expect listed(tab, "Left") == ["1.10 Valve lag", "7.80 Margin", "8.60 Margin", "11.30 Valve lag"]
  tab.click("List them")
  tab.click("Download CSV")
  tab.click("Close")
  expect tab.downloads()[0].text().lines()[1..].map(line => line.cut(',').0)
    == ["1.10", "1.10", "7.80", "7.80", "8.60", "8.60", "11.30", "11.30"]
  tab.click("Save")
  expect json.try_decode<Plan>(tab.downloads()[1].text()) == late_valves
  expect saved_plan(tab) == late_valves
  tab.click("End the trial")
  expect not is_trial(tab) and tank(tab) == "6.920 L" and tab.count(css(".cost")) == 1
}

test "nothing outside the range can be picked" {
  tab = open_trial(late_valves)
  for _ in 0..3 { tab.press_in("Trial closing lag", "right") }

  expect trial_reading(tab, "Closing lag") == "500 ms" and tab.is_disabled("Trial wind speed")
  expect tab.texts(css(".trial small")) == ["0.0 m/s", "270°", "500 to 700 ms", "300 to 500 ms"]
}

test "with no margins there's nothing to try" {
  tab = open_with(top_row())
  expect tab.is_disabled("Try other conditions") and tab.is_visible("Set a margin first.")
}

test "a trial's directions go round north" {
  wind = Wind { speed: 400, from: 350 }
  tab = open_trial(Plan { ..top_row(), wind, margins: Margins { turn_steps: 4 } })
  expect trial_limits(tab, "Wind from") == "330° round to 10°"
  tab.press("home")
  expect trial_reading(tab, "Wind from") == "330° NW"
  tab.press("end")
  expect trial_reading(tab, "Wind from") == "10° N"
}

test "a trial's resume mark says so, and goes by its lags" {
  tab = open_with(Plan { ..late_valves, tank: 1, flow: [Key { at: 0, value: 600 }] })
  tab.click("Suggested")
  expect tab.texts(css(".refills li button")) == ["Resume at 0:06.10"]
  expect tab.has_text(css(".refills li"), "starts 3.60 m further on")
  expect tank(tab) == "0.200 L" and liquid(tab, "Loaded") == "2.000 L"
  expect not tab.is_visible("For the trial")
  tab.click("Try other conditions")
  tab.press_in("Trial opening lag", "home")
  tab.press_in("Trial closing lag", "end")
  expect tab.texts(css(".refills li button")) == ["Resume at 0:06.10"]
  expect tab.has_text(css(".refills li"), "starts 3.00 m further on")
  expect tank(tab) == "0.120 L" and liquid(tab, "Loaded") == "2.000 L"
  expect tab.is_visible("For the trial")
  expect tab.texts(css(".on-map")) == ["Resume 1 (trial)"]
}

test "a trial's wind moves the liquid, and the trial outlasts an edit and its Undo" {
  tab = open_trial(breezy)
  expect landed(tab) == ("0.901 L", "0.299 L")
  tab.press("end")
  expect trial_reading(tab, "Wind speed") == "4.0 m/s" and landed(tab) == ("0.730 L", "0.470 L")
  tab.press("home")
  expect trial_reading(tab, "Wind speed") == "0.0 m/s" and landed(tab) == ("1.064 L", "0.136 L")
  tab.press_in("Left burst 1", "right")
  expect saved_plan(tab) != breezy and is_trial(tab)
  tab.press("escape")
  tab.click("Undo")
  expect saved_plan(tab) == breezy and tab.is_disabled("Undo")
  expect landed(tab) == ("1.064 L", "0.136 L")
  tab.click("As drawn")
  open_file(tab, "a shopping list")
  expect trial_reading(tab, "Wind speed") == "0.0 m/s"
}

// What the page shows of a flight as drawn.
fn flight_shown(tab: BrowserTab) -> (List<Text>, List<Text>, List<(F64, F64)>) {
  (
    tab.texts(css(".totals dd, .clock, .name small")),
    [
      score(tab, :drawn),
      verdict(tab, :drawn),
      tab.attribute(css(".lane.dose polyline"), "points") else "",
    ],
    tab.bounding_boxes(css(".lane .spray, .lane .hit")).map(bar => (bar.x, bar.width)),
  )
}

test "as drawn, a trial shows all that setting the plan to its conditions would" {
  tab = open_with(Plan { ..breezy, strips: [creek], margins: widest_margins })
  before = flight_shown(tab)
  tab.click("Try other conditions")
  for dial in ["wind speed", "wind from", "opening lag", "closing lag"] {
    tab.press_in("Trial {dial}", "end")
  }

  in_trial = flight_shown(tab)
  for (setting, value) in [
    ("Wind speed", 500), ("Wind from", 225), ("Opening lag", 18), ("Closing lag", 14),
  ] {
    slide(tab, setting, value)
  }

  expect not is_trial(tab) and flight_shown(tab) == in_trial and in_trial != before
}

test "as drawn stays at risk in a trial that's dry, and a trial can show the harm" {
  tab = open_trial(Plan {
    ..top_row(),
    strips: [creek_along(19)],
    boom: Boom { swath: 500, height: 300 },
    wind: Wind { speed: 400, from: 270 },
    margins: Margins { turn_steps: 5 },
  })

  tab.press("home")
  expect tab.texts(css(".verdict")) == ["At risk within the margins", "Buffers dry"]
  tab.press("end")
  expect verdict(tab, :drawn).ends_with("mL in buffers")
  expect verdict(tab, :suggested) == "Buffers dry"
}

test "a change to the wind, the lags or a margin ends a trial for good, and so does its Undo" {
  set_time_limit(120s)
  tab = open_trial(breezy)
  settings = [
    "Wind speed", "Wind from", "Opening lag", "Closing lag", "Wind speed margin",
    "Wind direction margin", "Lag margin",
  ]
  for setting in settings {
    expect is_trial(tab)
    tab.press_in(setting, "right")
    expect not is_trial(tab)
    tab.click("Undo")
    expect not is_trial(tab)
    tab.click("Redo")
    tab.click("Try other conditions")
    tab.click("Undo")
    expect not is_trial(tab)
    tab.click("Try other conditions")
  }

  for setting in ["Swath", "Height", "Cruising speed", "Tank", "Target dose"] {
    tab.press_in(setting, "right")
  }

  expect is_trial(tab)
}

test "a slider that's dragged away and back only hides a trial" {
  tab = open_trial(late_valves)
  slide(tab, "Trial closing lag", 2)
  tab.point_at("Wind speed", 8.0, 8.0)
  tab.pointer_down()
  tab.point_at("Wind speed", 60.0, 8.0)
  expect not is_trial(tab)
  tab.point_at("Wind speed", 0.0, 8.0)
  tab.pointer_up()
  expect is_trial(tab) and trial_reading(tab, "Closing lag") == "500 ms"
  expect is_untouched(tab, late_valves)
}

test "a reload ends a trial, as does opening even the same plan, or a new wind in another tab" {
  set_time_limit(120s)
  tab = open_trial(breezy)
  match each("reload", "open", "other tab") {
    "reload" => tab.reload()
    "open" => open_file(tab, json.encode(breezy))
    else => {
      other = open_tab("/")
      slide(other, "Tank", 30)
      wait(1s)
      expect is_trial(tab) and not is_trial(other)
      slide(other, "Wind speed", 300)
      wait(1s)
    }
  }

  expect not is_trial(tab)
}

test "a trial is begun, changed and ended by keyboard" {
  tab = open_with(late_valves)
  tab.focus("Lag margin")
  tab.press("tab")
  tab.press("enter")
  expect tab.is_focused("Trial opening lag")
  tab.press("left")
  expect tab.attribute("Trial opening lag", "aria-valuetext") == "550 ms"
  tab.press("shift+tab")
  tab.press("enter")
  expect not is_trial(tab) and tab.is_focused("Try other conditions")
}

test "on a phone, the margins and a trial fit, and its sliders are in sight with the map" {
  tab = open_for_touch(breezy, width: 360, height: 740)
  tab.tap("Lag margin")
  expect saved_plan(tab).margins.lag_steps == 3
  tab.tap("Try other conditions")
  tab.finger_down("Trial wind speed", 2.0, 8.0)
  tab.finger_up()
  expect trial_reading(tab, "Wind speed") == "0.0 m/s"
    and not tab.overflows_horizontally(css("html"))
  (bar, map) = (tab.bounding_box(css(".trial")), tab.bounding_box(css("#map")))
  expect map.y + map.height - bar.y <= 740.0
  tab.tap("End the trial")
  expect not is_trial(tab)
}

test "on a laptop, a trial leaves room for the map's tools, and a margin's slider stays put" {
  tab = open_with(Plan {
    ..top_row(),
    strips: [creek_along(19)],
    wind: Wind { speed: 100, from: 0 },
  })

  tab.resize(1280, 720)
  place = tab.bounding_box("Wind speed margin").y
  tab.press_in("Wind speed margin", "end")
  expect tab.is_visible("At risk within the margins")
    and tab.bounding_box("Wind speed margin").y == place
  tab.click("Try other conditions")
  expect tab.bounding_box("Wind speed margin").y == place
  button = tab.bounding_box("Lay rows")
  expect button.y + button.height <= tab.bounding_box(css(".map footer")).y
}
