import test_tabs { css, open_tab, role, wait }
import ./figures { covered_area }
import ./pages { click_map, open_with, point_at_map, saved_plan, slide }
import ./rules/curve { Key }
import ./rules/plan { Plan }
import ./rules/samples { meters, one_pass, top_row }

with test_tabs

test "slowing for the turns makes the row's ends heavy, and matching the flow cures that" {
  tab = open_with(Plan { ..one_pass(), route: [meters(16, 28), meters(80, 28)] })
  tab.click("Suggested")
  tab.click("Fit nozzles to field")
  expect saved_plan(tab).left.map(burst => (burst.from, burst.to)) == [(200, 6200)]
  expect covered_area(tab, "Heavy") == "0.00 m²"
  tab.click("Slow for turns")
  expect covered_area(tab, "Heavy") != "0.00 m²"
  tab.click("Match flow to speed")
  expect covered_area(tab, "Heavy") == "0.00 m²"
  expect saved_plan(tab).flow[..2] == [Key { at: 0, value: 150 }, Key { at: 1100, value: 360 }]
}

test "a redraft says so when it changes nothing, or can't reach the target" {
  tab = open_with(one_pass())
  tab.click("Match flow to speed")
  expect tab.is_visible("The tracks are like that already.") and tab.is_disabled("Undo")
  slide(tab, "Target dose", 100)
  tab.click("Match flow to speed")
  expect tab.is_visible("Full flow is too little for the target dose at this speed. Fly slower.")
}

test "a drag is dropped by Escape or by Undo, and letting go afterward changes nothing" {
  tab = open_with(one_pass())
  slide(tab, "Tank", 9)
  point_at_map(tab, 18, 20)
  tab.pointer_down()
  point_at_map(tab, 10, 10)
  tab.press(each("escape", "ctrl+z"))
  point_at_map(tab, 5, 5)
  tab.pointer_up()
  expect saved_plan(tab) == Plan { ..one_pass(), tank: 9 }
}

test "Undo drops a new strip that's still held, and leaves its tool put down" {
  tab = open_with(one_pass())
  slide(tab, "Tank", 9)
  tab.click("Buffer")
  point_at_map(tab, 40, 10)
  tab.pointer_down()
  point_at_map(tab, 50, 45)
  expect tab.count(css(".strip.selected")) == 1
  tab.press("ctrl+z")
  tab.pointer_up()
  expect saved_plan(tab) == Plan { ..one_pass(), tank: 9 } and tab.count(css(".strip")) == 0
  expect tab.attribute("Adjust", "aria-pressed") == "true"
}

test "a corner that's deleted while it's held doesn't pass the drag to the next one" {
  tab = open_with(one_pass())
  point_at_map(tab, 18, 20)
  tab.pointer_down()
  tab.press("delete")
  point_at_map(tab, 5, 5)
  tab.pointer_up()
  expect saved_plan(tab).outline == one_pass().outline[1..]
}

test "a drag ends when another tab changes the plan" {
  tab = open_with(one_pass())
  point_at_map(tab, 18, 20)
  tab.pointer_down()
  point_at_map(tab, 10, 10)
  slide(open_tab("/"), "Tank", 30)
  wait(1s)
  tab.pointer_up()
  expect saved_plan(tab) == Plan { ..one_pass(), tank: 30 }
}

test "while drawing, Undo takes back a point and Enter finishes" {
  tab = open_with(one_pass())
  tab.click("Field")
  click_map(tab, [(5, 5), (30, 5), (30, 30), (9, 40)])
  tab.press("ctrl+z")
  tab.press("enter")
  expect saved_plan(tab).outline == [meters(5, 5), meters(30, 5), meters(30, 30)]
}

test "Space plays, except on a button, which it presses" {
  tab = open_with(one_pass())
  tab.press("space")
  expect tab.is_visible("Pause")
  tab.press("space")
  tab.press("s")
  expect tab.is_checked("Suggested")
  tab.press_in("How it works", "space")
  expect tab.is_visible(role(:dialog, "How it works")) and not tab.is_visible("Pause")
}

test "Backspace in a field doesn't delete what's selected" {
  tab = open_with(one_pass())
  tab.click("Left burst 1")
  tab.press_in("From", "backspace")
  expect tab.count(css(".burst")) == 2
  tab.press_in("Left burst 1", "backspace")
  expect tab.count(css(".burst")) == 1
}

test "Undo goes back 200 steps, and no further" {
  set_time_limit(180s)
  tab = open_with(Plan { ..top_row(), route: [], left: [], right: [] })
  tab.focus("Corner 1")
  for _ in 0..201 { tab.press("right") }

  expect saved_plan(tab).outline[0] == meters(68, 10).moved(25, 0)
  for _ in 0..200 { tab.press("ctrl+z") }

  expect saved_plan(tab).outline[0] == meters(18, 10).moved(25, 0) and tab.is_disabled("Undo")
  tab.press("ctrl+shift+z")
  expect saved_plan(tab).outline[0] == meters(18, 10).moved(50, 0)
}

test "keys go from waypoint to waypoint, and choose the tools" {
  tab = open_with(top_row())
  for (key, time) in [(",", "0:13.35"), (",", "0:00.00"), (".", "0:13.35")] {
    tab.press(key)
    expect tab.texts(css(".clock strong")) == [time]
  }

  for (key, tool) in [("f", "Field"), ("p", "Path"), ("escape", "Adjust")] {
    tab.press(key)
    expect tab.texts(css(`.tools [aria-pressed="true"]`)) == [tool]
  }
}
