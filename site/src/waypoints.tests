import test_tabs { BrowserTab, css, wait }
import ./pages { drag_on_map, is_untouched, open_with, saved_plan, slide }
import ./rules/examples { Example }
import ./rules/plan { Plan }
import ./rules/samples { gapped_row, meters, top_row_with }

with test_tabs

fn enter(tab: BrowserTab, field: Str, text: Str) {
  tab.type(field, text)
  tab.press("enter")
}

// What the page has said since the last call.
fn notices(tab: BrowserTab) -> List<Text> {
  said = tab.texts(css(".toast"))
  if not said.is_empty() { wait(20s) }
  said.map(notice => "{notice.cut(',').0}")
}

test "a waypoint's place gives the same tracks when it's typed, in either order, or dragged to" {
  tab = open_with(gapped_row())
  tab.focus("Waypoint 2")
  match each("east first", "south first", "drag") {
    "east first" => {
      enter(tab, "East", "8")
      expect saved_plan(tab).left == [] and notices(tab) == ["4 bursts were dropped"]
      enter(tab, "South", "50")
    }
    "south first" => {
      enter(tab, "South", "50")
      enter(tab, "East", "8")
    }
    else => drag_on_map(tab, (88, 12), (8, 50))
  }

  expect saved_plan(tab)
    == Plan { ..top_row_with([(475, 1900), (2042, 3325)]), route: [meters(8, 12), meters(8, 50)] }
  expect notices(tab) == []
}

test "a waypoint that's typed onto its neighbor and back leaves the example as it was" {
  tab = open_with(Example.row_end.plan())
  tab.focus("Waypoint 2")
  enter(tab, "East", "17.25")
  enter(tab, "East", "74.25")
  expect saved_plan(tab) == Example.row_end.plan()
  expect tab.texts(css(".score strong"))[1] == "82.8%"
}

test "after another change, dropped bursts only come back by Undo, which goes a move at a time" {
  tab = open_with(gapped_row())
  drag_on_map(tab, (88, 12), (8, 12))
  expect notices(tab) == ["4 bursts were dropped"]
  slide(tab, "Tank", 7)
  drag_on_map(tab, (8, 12), (88, 12))
  plan = saved_plan(tab)
  expect plan.route == gapped_row().route and plan.left == [] and plan.right == []
  for _ in 0..3 { tab.click("Undo") }

  expect is_untouched(tab, gapped_row())
}
