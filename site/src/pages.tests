// Helpers for the page tests.
import json
import test_tabs { BrowserTab, css, open_blank_tab, wait }
import ./figures { column }
import ./rules/plan { Plan }

pub fn open_with(plan: Plan) -> BrowserTab { open_with_text(json.encode(plan)) }

pub fn open_with_text(saved: Str) -> BrowserTab {
  tab = open_blank_tab()
  tab.resize(1440, 900)
  tab.store(:local, "plan", saved)
  tab.visit("/")
  tab
}

// Opens a plan on a touch screen, which is a phone's unless another size is given.
pub fn open_for_touch(plan: Plan, width: Int = 390, height: Int = 800) -> BrowserTab {
  tab = open_blank_tab()
  tab.add_touch_screen()
  tab.resize(width, height)
  tab.store(:local, "plan", json.encode(plan))
  tab.visit("/")
  tab
}

pub fn open_file(tab: BrowserTab, text: Str) {
  tab.add_file("plan.json", "application/json", text.bytes)
  tab.type(css("input[type=file]"), "plan.json")
  wait(1s)
}

pub fn saved_plan(tab: BrowserTab) -> Plan {
  json.try_decode<Plan>(tab.stored(:local, "plan") else "") else panic("no plan is saved")
}

// The plan is the one that the page opened on, and there's nothing to undo.
pub fn is_untouched(tab: BrowserTab, plan: Plan) -> Bool {
  saved_plan(tab) == plan and tab.is_disabled("Undo")
}

// Opens the list of switches, and gives the time and the reason of each of a nozzle's. They have to
// turn it on and off by turns.
pub fn listed(tab: BrowserTab, nozzle: Str) -> List<Text> {
  tab.click("List them")
  (times, turns, reasons) = (column(tab, "Send at"), column(tab, "Turn"), column(tab, "Why"))
  var rows = List<Text>()
  for i, its_nozzle in column(tab, "Nozzle") {
    if its_nozzle != nozzle { continue }
    expect turns[i] == if rows.size % 2 == 0 { "On" } else { "Off" }
    rows.push("{times[i]} {reasons[i]}")
  }

  tab.click("Close")
  rows
}

pub fn listed_for_both(tab: BrowserTab) -> List<Text> {
  left = listed(tab, "Left")
  expect listed(tab, "Right") == left
  left
}

// The times in that list, which have to be the same for both nozzles. They're read from its CSV,
// since a phone only draws the columns that are in sight.
pub fn downloaded_times(tab: BrowserTab) -> List<Text> {
  tab.click("List them")
  tab.click("Download CSV")
  tab.click("Close")
  rows = tab.downloads().last()?.text().lines() else panic("nothing was downloaded")
  times = ["Left", "Right"].map(nozzle => {
    rows.filter(row => row.contains(nozzle)).map(row => "{row.cut(',').0}")
  })

  expect times[0] == times[1]
  times[0]
}

pub fn slide(tab: BrowserTab, slider: Str, value: Int) {
  tab.type(slider, "{value}")
  tab.press("tab")
}

pub fn enter(tab: BrowserTab, field: Str, text: Str) {
  tab.type(field, text)
  tab.press("enter")
}

// Holds a key down until it has made this many steps.
pub fn hold(tab: BrowserTab, key: Str, steps: Int) {
  tab.key_down(key)
  for _ in 1..steps { tab.key_repeat(key) }

  tab.key_up(key)
}

// Moves the pointer to a place on the map, in meters.
pub fn point_at_map(tab: BrowserTab, x: Int, y: Int) {
  box = tab.bounding_box(css("#map"))
  tab.point_at(css("#map"), box.width * F64(x) / 96.0, box.height * F64(y) / 56.0)
}

pub fn drag_on_map(tab: BrowserTab, from: (Int, Int), to: (Int, Int)) {
  point_at_map(tab, from.0, from.1)
  tab.pointer_down()
  point_at_map(tab, to.0, to.1)
  tab.pointer_up()
}

pub fn click_map(tab: BrowserTab, places: [(Int, Int)]) {
  for (x, y) in places {
    point_at_map(tab, x, y)
    tab.pointer_down()
    tab.pointer_up()
  }
}
