import test_tabs { css }
import ./figures { covered_area }
import ./pages { click_map, drag_on_map, open_with, point_at_map, saved_plan }
import ./rules/geometry { Point }
import ./rules/land { Strip }
import ./rules/plan { Plan }
import ./rules/samples { meters, one_pass, top_row_in_gale }
import ./rules/spans { Span }

with test_tabs

test "a field is drawn, closed at its first corner, and covered with rows" {
  tab = open_with(Plan.blank())
  expect tab.is_visible("Choose Field, and click its corners.")
  tab.click("Lay rows")
  expect tab.is_visible("Draw a field first, and rows can be laid over it.")
  tab.click("Field")
  click_map(tab, [(20, 10), (70, 10), (70, 30), (20, 30), (20, 10)])
  expect covered_area(tab, "Field, less buffers") == "1000.00 m²"
  tab.click("Lay rows")
  expect tab.count(css(".waypoint")) == 8 and tab.count(css(".burst")) == 8
  expect tab.is_enabled("Play")
}

// The gale has the rows laid 5 m north of the ground that they're for.
fn top_field_in_gale(depth: Int) -> Plan {
  outline = [meters(18, 0), meters(78, 0), meters(78, depth), meters(18, depth)]
  Plan { ..top_row_in_gale(0), outline }
}

test "a row that's off the map is left out, and the rest still go back and forth" {
  tab = open_with(top_field_in_gale(20))
  tab.click("Lay rows")
  expect saved_plan(tab).route
    == [(1500, 250), (8100, 250), (8100, 750), (1500, 750), (1500, 1250), (8100, 1250)].map(
      ((x, y)) => Point { x, y }
    )
  expect tab.is_visible("1 row was left out, for being off the map.")
}

test "if every row is off the map, the page says so and the plan stays as it was" {
  tab = open_with(top_field_in_gale(5))
  tab.click("Lay rows")
  expect saved_plan(tab) == top_field_in_gale(5) and tab.is_disabled("Undo")
  expect tab.texts(css(".toast")).size == 1
  expect tab.is_visible("Every row would be off the map, so nothing has changed.")
}

test "a path ends at a double click, and its nozzles are fitted to the field" {
  tab = open_with(one_pass())
  tab.click("Path")
  click_map(tab, [(10, 24), (10, 24), (88, 24), (88, 24)])
  expect saved_plan(tab).route == [meters(10, 24), meters(88, 24)]
  expect saved_plan(tab).left == [Span { from: 800, to: 6800 }]
  tab.click("Undo")
  expect saved_plan(tab) == one_pass()
}

test "a field needs three corners, and one that's given up leaves the old one" {
  tab = open_with(one_pass())
  tab.click("Field")
  click_map(tab, [(5, 5), (30, 5)])
  expect tab.is_disabled("Finish") and tab.count(css(".sketch-point")) == 2
  tab.click("Path")
  expect tab.count(css(".sketch-point")) == 0
  click_map(tab, [(5, 5), (30, 5)])
  tab.click("Cancel")
  expect tab.is_disabled("Undo") and tab.count(css(".corner")) == 4
}

test "a buffer is dragged out in one step" {
  tab = open_with(one_pass())
  tab.click("Buffer")
  drag_on_map(tab, (40, 10), (50, 45))
  expect saved_plan(tab).strips == [Strip { from: meters(40, 10), to: meters(50, 45), width: 300 }]
  expect tab.value("Width") == "3.00"
  tab.click("Undo")
  expect saved_plan(tab) == one_pass()
}

test "a buffer too many is refused, with the reason" {
  well = Strip { from: meters(5, 5), to: meters(5, 5), width: 100 }
  tab = open_with(Plan { ..one_pass(), strips: List.filled(30, well) })
  tab.click("Buffer")
  drag_on_map(tab, (40, 10), (50, 45))
  expect tab.has_text(css(".toast"), "30 buffers") and tab.is_disabled("Undo")
}

test "pointing at the ground reads its dose" {
  tab = open_with(one_pass())
  point_at_map(tab, 5, 50)
  expect tab.texts(css(".probe")) == ["0.0 L/ha outside the field, at 5.00 m east, 50.00 m south"]
  point_at_map(tab, 48, 27)
  dose = tab.texts(css(".probe"))[0].cut(' ').0.to_float() else 0.0
  expect 39.0 <= dose <= 41.0 and tab.has_text(css(".probe"), "on the field")
}
