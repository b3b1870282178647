import test_tabs { BrowserTab, css, wait }
import ../pages { downloaded_times, is_untouched, open_for_touch, saved_plan }
import ../rules/plan { Plan }
import ../rules/samples { meters, row_over_creek }
import ../state/tools { Tool }

with test_tabs

// On a phone the map just fills its stage, which stays put as the map is zoomed.
const stage = css(".map-stage")
const pixels_a_meter = 390.0 / 96.0

fn put(tab: BrowserTab, finger: Int, at: (Int, Int)) {
  tab.finger_down(stage, F64(at.0) * pixels_a_meter, F64(at.1) * pixels_a_meter, finger: finger)
}

fn move(tab: BrowserTab, finger: Int, to: (Int, Int)) {
  tab.finger_move(stage, F64(to.0) * pixels_a_meter, F64(to.1) * pixels_a_meter, finger: finger)
}

fn tap_out(tab: BrowserTab, places: [(Int, Int)]) {
  for at in places {
    put(tab, 1, at)
    tab.finger_up()
  }
}

// Two fingers go down in this order, 40 m south, and are spread by 10 m each.
fn spread(tab: BrowserTab, first: Int, second: Int) {
  put(tab, 1, (first, 40))
  put(tab, 2, (second, 40))
  outward = if first < second { 10 } else { -10 }
  move(tab, 1, (first - outward, 40))
  move(tab, 2, (second + outward, 40))
  tab.finger_up()
  tab.finger_up(finger: 2)
}

fn scale_of(tab: BrowserTab) -> F64 { tab.bounding_box(css("#map")).width / 390.0 }

fn is_zoomed_by(tab: BrowserTab, scale: F64) -> Bool { (scale_of(tab) - scale).abs() < 0.05 }

test "a pinch with a finger on the creek zooms the map, and leaves the creek where it is" {
  tab = open_for_touch(row_over_creek())
  (first, second) = each((45, 60), (60, 45))
  spread(tab, first, second)
  expect is_untouched(tab, row_over_creek()) and is_zoomed_by(tab, 35.0 / 15.0)
  expect downloaded_times(tab) == ["1.10", "7.90", "8.50", "11.30"]
}

test "one finger still moves the creek" {
  tab = open_for_touch(row_over_creek())
  put(tab, 1, (60, 40))
  move(tab, 1, (70, 40))
  tab.finger_up()
  expect saved_plan(tab).strips.map(strip => (strip.from, strip.to))
    == [(meters(70, 0), meters(70, 56))]
  expect is_zoomed_by(tab, 1.0)
}

test "a pinch is no half of a double tap, and one finger still pans and double taps after it" {
  tab = open_for_touch(row_over_creek())
  (first, second, last_place) = each((30, 45, 20), (45, 60, 35), (60, 45, 35))
  spread(tab, first, second)
  tap_out(tab, [(last_place, 40)])
  wait(1s)
  expect is_zoomed_by(tab, 35.0 / 15.0)
  left = tab.bounding_box(css("#map")).x
  put(tab, 1, (30, 50))
  move(tab, 1, (20, 50))
  tab.finger_up()
  expect (left - tab.bounding_box(css("#map")).x - 10.0 * pixels_a_meter).abs() < 1.0
  wait(1s)
  tap_out(tab, [(20, 40), (20, 40)])
  wait(1s)
  expect is_zoomed_by(tab, 2.0 * 35.0 / 15.0)
}

test "a pinch with Buffer chosen zooms, and adds no strip" {
  tab = open_for_touch(row_over_creek())
  tab.tap("Buffer")
  spread(tab, 30, 45)
  expect is_untouched(tab, row_over_creek()) and is_zoomed_by(tab, 35.0 / 15.0)
  expect tab.count(css(".strip")) == 1 and tab.attribute("Buffer", "aria-pressed") == "true"
}

test "a pinch with Field chosen zooms, and adds no corner" {
  tab = open_for_touch(row_over_creek())
  tab.tap("Field")
  tap_out(tab, [(10, 20), (40, 20)])
  spread(tab, 30, 45)
  expect tab.count(css(".sketch-point")) == 2 and is_zoomed_by(tab, 35.0 / 15.0)
}

test "two fingers that are spread on the flow track add no key" {
  tab = open_for_touch(row_over_creek())
  flow = css("#lane-flow")
  tab.finger_down(flow, 100.0, 25.0)
  tab.finger_down(flow, 160.0, 25.0, finger: 2)
  tab.finger_move(flow, 60.0, 25.0)
  tab.finger_move(flow, 200.0, 25.0, finger: 2)
  tab.finger_up()
  tab.finger_up(finger: 2)
  expect is_untouched(tab, row_over_creek()) and tab.count(css("#lane-flow .key")) == 1
}

// All that a touch of the map could spoil.
fn work(tab: BrowserTab) -> (Plan, List<Text>, Int) {
  (
    saved_plan(tab),
    tab.texts(css(`.tools [aria-pressed="true"], .coverage dd`)),
    tab.count(css(".sketch-point, .strip")),
  )
}

// Picks up a tool, with a field or a path that a press on its last point would finish.
fn take_up(tab: BrowserTab, tool: Tool) {
  tab.tap(tool.label)
  if tool is :field | :path { tap_out(tab, [(10, 50), (10, 36), (30, 46)]) }
}

// With Corner 1 selected, these are bare ground, a strip, its end, a corner, a waypoint, a
// midpoint, a sketch's first and last points, and the Zoom in and Show all buttons.
const landings = [
  (45, 40), (60, 40), (60, 55), (78, 30), (88, 12), (48, 10), (10, 50), (30, 46), (72, 50),
  (90, 50),
]

test "with any tool, wherever two fingers land, they zoom the map and change nothing" {
  set_time_limit(120s)
  tab = open_for_touch(row_over_creek())
  tool = each(Tool.all)
  take_up(tab, tool)
  before = work(tab)
  for i, first in landings {
    if tool == :adjust { tap_out(tab, [(18, 10)]) }
    put(tab, 1, first)
    put(tab, 2, landings[(i + 3) % landings.size])
    move(tab, 1, (1, 1))
    move(tab, 2, (95, 55))

    // The finger that's left may be either, and goes on moving.
    (lifted, left) = if i % 2 == 0 { (1, 2) } else { (2, 1) }
    tab.finger_up(finger: lifted)
    move(tab, left, (40, 20))
    tab.finger_up(finger: left)
    expect work(tab) == before and scale_of(tab) > 1.3
    tab.click("Show all")
    wait(1s)
  }

  tab.click("Adjust")
  expect is_untouched(tab, row_over_creek())
}

test "with any tool, a second finger or an interruption drops what a finger has begun on the map" {
  set_time_limit(120s)
  tab = open_for_touch(row_over_creek())
  tool = each(Tool.all)
  take_up(tab, tool)
  before = work(tab)
  for at in landings[..8] {
    for is_interrupted in [false, true] {
      if tool == :adjust { tap_out(tab, [(18, 10)]) }
      put(tab, 1, at)
      move(tab, 1, (40, 20))
      if is_interrupted {
        tab.cancel_touch()
      } else {
        tab.finger_down(css(".map footer"), 4.0, 4.0, finger: 2)
        tab.finger_up()
        tab.finger_up(finger: 2)
      }

      expect work(tab) == before
    }
  }

  tab.click("Adjust")
  expect is_untouched(tab, row_over_creek())
}

test "wherever two fingers land on the tracks, they edit nothing" {
  set_time_limit(120s)
  tab = open_for_touch(row_over_creek(), height: 1100)
  places = [
    "#lane-speed", "#lane-flow .key", "#lane-left .burst", "#lane-right .last-end", "#lane-left",
    "#lane-flow", ".lane.dose",
  ].map(it => css(it))
  totals = tab.texts(css(".coverage dd"))
  for i, first in places {
    second = places[(i + 2) % places.size]
    tab.finger_down(first, 8.0, 0.8 * tab.bounding_box(first).height)
    tab.finger_move(first, 30.0, 0.8 * tab.bounding_box(first).height)
    tab.finger_down(second, 8.0, 0.8 * tab.bounding_box(second).height, finger: 2)
    tab.finger_move(second, -20.0, 0.8 * tab.bounding_box(second).height, finger: 2)
    tab.finger_up(finger: 1 + i % 2)
    tab.finger_move(css(".lane.dose"), 150.0, 5.0, finger: 2 - i % 2)
    tab.finger_up(finger: 2 - i % 2)
    expect is_untouched(tab, row_over_creek()) and tab.texts(css(".coverage dd")) == totals
  }
}
