import test_tabs { BrowserTab }
import ./pages { click_map, open_with, saved_plan }
import ./rules/curve { Key }
import ./rules/plan { Plan }
import ./rules/samples { meters, top_row }

with test_tabs

fn top_speed(tab: BrowserTab) -> Int? { saved_plan(tab).speed.map(key => key.value).max() }

test "a small field doesn't slow the next one" {
  outline = [meters(20, 10), meters(35, 10), meters(35, 20), meters(20, 20)]
  tab = open_with(Plan { ..top_row(), outline })
  tab.click("Lay rows")
  expect top_speed(tab) == 250
  tab.click("Field")
  click_map(tab, [(18, 10), (78, 10), (78, 30), (18, 30), (18, 10)])
  tab.click("Lay rows")
  expect top_speed(tab) == 600 and saved_plan(tab).flow == [Key { at: 0, value: 360 }]
}
