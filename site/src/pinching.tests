import test_tabs { BrowserTab, css }
import ./pages { is_untouched, listed_times, open_for_touch, saved_plan }
import ./rules/samples { meters, row_over_creek }

with test_tabs

// On a phone the map just fills its stage, which stays put as the map is zoomed.
const stage = css(".map-stage")
const pixels_a_meter = 390.0 / 96.0

fn put(tab: BrowserTab, finger: Int, at: (Int, Int)) {
  tab.finger_down(stage, F64(at.0) * pixels_a_meter, F64(at.1) * pixels_a_meter, finger: finger)
}

fn move(tab: BrowserTab, finger: Int, to: (Int, Int)) {
  tab.finger_move(stage, F64(to.0) * pixels_a_meter, F64(to.1) * pixels_a_meter, finger: finger)
}

fn tap_out(tab: BrowserTab, places: [(Int, Int)]) {
  for at in places {
    put(tab, 1, at)
    tab.finger_up()
  }
}

// Two fingers go down in this order, 40 m south, and are spread by 10 m each.
fn spread(tab: BrowserTab, first: Int, second: Int) {
  put(tab, 1, (first, 40))
  put(tab, 2, (second, 40))
  outward = if first < second { 10 } else { -10 }
  move(tab, 1, (first - outward, 40))
  move(tab, 2, (second + outward, 40))
  tab.finger_up()
  tab.finger_up(finger: 2)
}

fn is_zoomed_by(tab: BrowserTab, scale: F64) -> Bool {
  (tab.bounding_box(css("#map")).width / 390.0 - scale).abs() < 0.05
}

test "a pinch with a finger on the creek zooms the map, and leaves the creek where it is" {
  tab = open_for_touch(row_over_creek())
  (first, second) = each((45, 60), (60, 45))
  spread(tab, first, second)
  expect is_untouched(tab, row_over_creek()) and is_zoomed_by(tab, 35.0 / 15.0)
  expect listed_times(tab) == ["1.10", "7.90", "8.50", "11.30"]
}

test "one finger still moves the creek" {
  tab = open_for_touch(row_over_creek())
  put(tab, 1, (60, 40))
  move(tab, 1, (70, 40))
  tab.finger_up()
  expect saved_plan(tab).strips.map(strip => (strip.from, strip.to))
    == [(meters(70, 0), meters(70, 56))]
  expect is_zoomed_by(tab, 1.0)
}

test "a pinch with Buffer chosen zooms, and adds no strip" {
  tab = open_for_touch(row_over_creek())
  tab.tap("Buffer")
  spread(tab, 30, 45)
  expect is_untouched(tab, row_over_creek()) and is_zoomed_by(tab, 35.0 / 15.0)
  expect tab.count(css(".strip")) == 1 and tab.attribute("Buffer", "aria-pressed") == "true"
}

test "a pinch with Field chosen zooms, and adds no corner" {
  tab = open_for_touch(row_over_creek())
  tab.tap("Field")
  tap_out(tab, [(10, 20), (40, 20)])
  spread(tab, 30, 45)
  expect tab.count(css(".sketch-point")) == 2 and is_zoomed_by(tab, 35.0 / 15.0)
}

test "two fingers that are spread on the flow track add no key" {
  tab = open_for_touch(row_over_creek())
  flow = css("#lane-flow")
  tab.finger_down(flow, 100.0, 25.0)
  tab.finger_down(flow, 160.0, 25.0, finger: 2)
  tab.finger_move(flow, 60.0, 25.0)
  tab.finger_move(flow, 200.0, 25.0, finger: 2)
  tab.finger_up()
  tab.finger_up(finger: 2)
  expect is_untouched(tab, row_over_creek()) and tab.count(css("#lane-flow .key")) == 1
}
