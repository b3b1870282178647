import test_tabs { BrowserTab, css }
import ./pages { open_with, saved_plan, slide }
import ./rules/curve { Key }
import ./rules/plan { Plan }
import ./rules/samples { one_pass }
import ./rules/spans { Span }

with test_tabs

// The sample flight is 288 ticks across, and the drone flies 30 cm in each.
fn point_at(tab: BrowserTab, lane: Str, tick: Int, height: F64) {
  box = tab.bounding_box(css("#lane-{lane}"))
  tab.point_at(css("#lane-{lane}"), box.width * F64(tick) / 288.0, box.height * (1.0 - height))
}

fn drag_between(tab: BrowserTab, lane: Str, from: Int, to: Int) {
  point_at(tab, lane, from, 0.5)
  tab.pointer_down()
  point_at(tab, lane, (from + to) / 2, 0.5)
  point_at(tab, lane, to, 0.5)
  tab.pointer_up()
}

test "a press on a graph adds a key, which stays under the pointer and is undone in one step" {
  tab = open_with(one_pass())
  point_at(tab, "speed", 100, 0.5)
  tab.pointer_down()
  place = tab.bounding_box("Speed key 2").x
  point_at(tab, "speed", 100, 0.25)
  expect (tab.bounding_box("Speed key 2").x - place).abs() < 2.0
  tab.pointer_up()
  expect saved_plan(tab).speed == [Key { at: 0, value: 600 }, Key { at: 3000, value: 300 }]
  tab.click("Undo")
  expect saved_plan(tab) == one_pass() and tab.is_disabled("Undo")
}

test "a burst is moved by its middle, and resized by its ends" {
  tab = open_with(one_pass())
  drag_between(tab, "left", 140, 160)
  expect saved_plan(tab).left == [Span { from: 1800, to: 7800 }]
  drag_between(tab, "left", 60, 100)
  drag_between(tab, "left", 260, 200)
  expect saved_plan(tab).left == [Span { from: 3000, to: 6000 }]
  expect saved_plan(tab).right == one_pass().right
}

test "a drag in a gap adds a burst, and a click there adds nothing" {
  tab = open_with(Plan { ..one_pass(), right: [] })
  drag_between(tab, "right", 100, 100)
  expect tab.is_disabled("Undo")
  drag_between(tab, "right", 100, 50)
  expect saved_plan(tab).right == [Span { from: 1500, to: 3000 }]
  expect tab.value("From") == "15.00" and tab.value("To") == "30.00"
}

test "clicking a burst selects it without changing it, and Delete removes it" {
  tab = open_with(one_pass())
  tab.click("Right burst 1")
  expect tab.is_disabled("Undo")
  tab.click("Delete")
  expect saved_plan(tab).right == [] and saved_plan(tab).left.size == 1
  expect not tab.is_visible("Delete")
}

test "exact numbers can be typed, and impossible ones are brought within the limits" {
  tab = open_with(one_pass())
  tab.focus("Flow key 1")
  expect tab.is_disabled("Delete")
  tab.type("Flow", "2.45")
  tab.press("enter")
  expect saved_plan(tab).flow == [Key { at: 0, value: 245 }]
  tab.type("Flow", "99")
  tab.press("enter")
  expect tab.value("Flow") == "8.00"
  tab.type("Flow", "lots")
  tab.press("enter")
  expect saved_plan(tab).flow == [Key { at: 0, value: 800 }]
}

test "the tracks can be edited without a pointer" {
  tab = open_with(one_pass())
  tab.type("Playhead", "100")
  expect tab.is_disabled("Add a left burst at the playhead")
  tab.click("Add a flow key at the playhead")
  tab.press_in("Flow key 2", "up")
  tab.press("right")
  expect saved_plan(tab).flow[1] == Key { at: 3025, value: 365 }
  tab.type("Playhead", "10")
  tab.click("Add a left burst at the playhead")
  tab.press_in("Left burst 1", "left")
  expect saved_plan(tab).left[0] == Span { from: 275, to: 775 }
}

test "adding a key where the track has a step leaves the track as it was" {
  speed = [Key { at: 0, value: 600 }, Key { at: 8400, value: 600 }, Key { at: 8400, value: 100 }]
  tab = open_with(Plan { ..one_pass(), speed })
  tab.click("Add a speed key at the playhead")
  expect saved_plan(tab).speed == speed
}

test "what's selected on the timeline is shown on the map" {
  tab = open_with(one_pass())
  expect tab.attribute(css(".arrow"), "transform") == "translate(2700 2800) rotate(0)"
  tab.click("Left burst 1")
  line = tab.attribute(css(".burst-line"), "points") else ""
  expect line.starts_with("1800,2675 ") and line.ends_with(" 7770,2675")
  tab.focus("Speed key 1")
  expect tab.attribute(css(".key-ring"), "cx") == "600" and tab.count(css(".burst-line")) == 0
}

test "a slider that's moved while a new key is held drops the key" {
  tab = open_with(one_pass())
  point_at(tab, "speed", 100, 0.25)
  tab.pointer_down()
  slide(tab, "Tank", 12)
  point_at(tab, "speed", 150, 0.25)
  tab.pointer_up()
  expect saved_plan(tab) == Plan { ..one_pass(), tank: 12 }
  expect not tab.is_visible("Speed key 2")
}

test "a second finger drops a drag, and doesn't take it over" {
  tab = open_with(one_pass())
  (left, right) = (css("#lane-left"), css("#lane-right"))
  width = tab.bounding_box(left).width
  tab.finger_down(left, width * 140.0 / 288.0, 17.0)
  tab.finger_down(right, width * 140.0 / 288.0, 17.0, finger: 2)
  tab.finger_move(right, width * 120.0 / 288.0, 17.0, finger: 2)
  tab.finger_up(finger: 2)
  tab.finger_move(left, width * 160.0 / 288.0, 17.0)
  tab.finger_up()
  expect saved_plan(tab) == one_pass()

  // The first finger would have moved its burst, had it been alone.
  tab.finger_down(left, width * 140.0 / 288.0, 17.0)
  tab.finger_move(left, width * 160.0 / 288.0, 17.0)
  tab.finger_up()
  expect saved_plan(tab) == Plan { ..one_pass(), left: [Span { from: 1800, to: 7800 }] }
}

test "a key that gets the focus is scrolled into view" {
  tab = open_with(one_pass())
  tab.click("Show less time")
  expect not tab.texts(css(".mark")).has("0:00")
  tab.focus("Speed key 1")
  expect tab.texts(css(".mark")).has("0:00")
}
