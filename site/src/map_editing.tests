import test_tabs { css, wait }
import ./figures { column, covered_area, verdict }
import ./pages { click_map, drag_on_map, enter, listed_for_both, open_with, saved_plan }
import ./rules/land { Strip }
import ./rules/plan { Plan }
import ./rules/samples { ditch_at, meters, one_pass, row_over_creek }
import ./rules/spans { Span }

with test_tabs

test "dragging a corner reshapes the field" {
  tab = open_with(one_pass())
  drag_on_map(tab, (78, 36), (78, 46))
  expect saved_plan(tab).outline[2] == meters(78, 46)

  // That adds a triangle of 60 m by 10.
  expect covered_area(tab, "Field, less buffers") == "1260.00 m²"
}

test "dragging a waypoint takes the tracks with it" {
  tab = open_with(one_pass())
  drag_on_map(tab, (90, 28), (48, 28))
  expect tab.attribute(css(".route"), "points") == "600,2800 4800,2800"
  expect saved_plan(tab).left == [Span { from: 600, to: 3600 }]
}

test "a point is added by dragging from the middle of a line, and removed by Delete" {
  tab = open_with(one_pass())
  tab.click("Corner 1")
  drag_on_map(tab, (48, 20), (48, 10))
  expect saved_plan(tab).outline[..3] == [meters(18, 20), meters(48, 10), meters(78, 20)]
  tab.click("Delete")
  expect saved_plan(tab) == one_pass()
  tab.click("Waypoint 2")
  drag_on_map(tab, (48, 28), (48, 40))
  expect saved_plan(tab).route == [meters(6, 28), meters(48, 40), meters(90, 28)]
}

test "a buffer is moved by its middle, and its width is typed" {
  tab = open_with(Plan { ..one_pass(), strips: [ditch_at(48)] })
  drag_on_map(tab, (48, 10), (60, 10))
  expect saved_plan(tab).strips == [ditch_at(60)]
  tab.type("Width", "0")
  tab.press("enter")
  expect saved_plan(tab).strips[0].width == 50
}

test "a width past 15 m becomes 15 m, and the switches make room for it" {
  tab = open_with(row_over_creek())
  tab.focus("Buffer 1, start")
  enter(tab, "Width", "20")
  expect tab.value("Width") == "15.00" and verdict(tab, :drawn) == "320 mL in buffers"
  expect listed_for_both(tab)
    == ["1.10 Valve lag", "6.70 Lag and buffer", "9.65 Lag and buffer", "11.30 Valve lag"]
  tab.click("List them")
  expect column(tab, "Drawn at") == ["1.70", "1.70", "", "", "", "", "11.70", "11.70"]
}

test "a buffer is drawn with round ends" {
  strip = Strip { from: meters(30, 10), to: meters(50, 10), width: 1000 }
  tab = open_with(Plan { ..one_pass(), strips: [strip] })
  click_map(tab, [(54, 10)])
  expect tab.count(css(".strip.selected")) == 1
  click_map(tab, [(54, 14)])
  expect tab.count(css(".strip.selected")) == 0
}

test "a point moves with the arrow keys, or to where it's typed" {
  tab = open_with(one_pass())
  tab.press_in("Corner 1", "down")
  expect tab.value("South") == "20.25"
  tab.type("East", "-5")
  tab.press("enter")
  expect tab.value("East") == "0.00"
}

test "a corner keeps up with the pointer when the map is zoomed in" {
  tab = open_with(Plan { ..one_pass(), outline: [meters(40, 22), meters(56, 22), meters(48, 34)] })
  tab.click("Zoom in")
  wait(1s)
  drag_on_map(tab, (56, 22), (60, 24))
  expect saved_plan(tab).outline[1] == meters(60, 24)
}

test "a drag that the browser takes over is dropped" {
  tab = open_with(one_pass())
  box = tab.bounding_box(css("#map"))
  tab.finger_down(css("#map"), box.width * 18.0 / 96.0, box.height * 20.0 / 56.0)
  tab.finger_move(css("#map"), 20.0, 20.0)
  expect tab.attribute(css(".outline"), "points")?.starts_with("1800,2000") == false
  tab.cancel_touch()
  expect tab.attribute(css(".outline"), "points")?.starts_with("1800,2000") == true
  expect tab.is_disabled("Undo")
}
