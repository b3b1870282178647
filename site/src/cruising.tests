import test_tabs { BrowserTab, css }
import ./pages { click_map, open_file, open_with, open_with_text, saved_plan, slide }
import ./rules/curve { Key }
import ./rules/plan { Plan }
import ./rules/samples { meters, top_row }

with test_tabs

fn top_speed(tab: BrowserTab) -> Int? { saved_plan(tab).speed.map(key => key.value).max() }

test "a small field doesn't slow the next one" {
  outline = [meters(20, 10), meters(35, 10), meters(35, 20), meters(20, 20)]
  tab = open_with(Plan { ..top_row(), outline })
  tab.click("Lay rows")
  expect top_speed(tab) == 250
  tab.click("Field")
  click_map(tab, [(18, 10), (78, 10), (78, 30), (18, 30), (18, 10)])
  tab.click("Lay rows")
  expect top_speed(tab) == 600 and saved_plan(tab).flow == [Key { at: 0, value: 360 }]
}

test "the cruising speed changes no track until one is drafted, and is undone like the others" {
  tab = open_with(top_row())
  expect tab.attribute("Cruising speed", "aria-valuetext") == "6.0 m/s"
  slide(tab, "Cruising speed", 800)
  expect saved_plan(tab) == Plan { ..top_row(), cruise: 800 }
  tab.click("Slow for turns")
  expect top_speed(tab) == 800 and saved_plan(tab).flow == top_row().flow
  tab.click("Undo")
  tab.click("Lay rows")
  expect top_speed(tab) == 800 and saved_plan(tab).flow == [Key { at: 0, value: 480 }]
  tab.click("Undo")
  tab.click("Undo")
  expect saved_plan(tab) == top_row() and tab.value("Cruising speed") == "600"
}

test "a cruising speed that isn't the track's is kept in the browser and in a file" {
  tab = open_with(top_row())
  slide(tab, "Cruising speed", 100)
  tab.reload()
  tab.click("Save")
  slide(tab, "Cruising speed", 1200)
  open_file(tab, tab.downloads()[0].text())
  expect saved_plan(tab) == Plan { ..top_row(), cruise: 100 }
}

// The page saved this before it had a cruising speed.
const older_plan = `{"outline":[{"x":1800,"y":2000},{"x":7800,"y":2000},{"x":7800,"y":3600},`
  + `{"x":1800,"y":3600}],"strips":[],"route":[{"x":600,"y":2800},{"x":9000,"y":2800}],`
  + `"speed":[{"at":0,"value":400},{"at":3000,"value":750},{"at":8400,"value":500}],`
  + `"flow":[{"at":0,"value":360}],"left":[{"from":1200,"to":7200}],`
  + `"right":[{"from":1200,"to":7200}],"boom":{"swath":500,"height":200},`
  + `"lag":{"opening":12,"closing":8},"wind":{"speed":0,"from":270},"tank":8,"target":40}`

test "an older plan opens, from the browser or a file, with its top speed and the same totals" {
  is_file = each(false, true)
  tab = if is_file { open_with(top_row()) } else { open_with_text(older_plan) }
  if is_file { open_file(tab, older_plan) }
  expect tab.attribute("Cruising speed", "aria-valuetext") == "7.5 m/s"
  expect tab.texts(css(".liquid dd")) == ["1.045 L", "0.047 L", "none", "6.908 L", "8.000 L"]
  expect tab.texts(css(".coverage .percent")) == ["21.1%", "0.0%", "14.5%", "64.4%", ""]
}

test "an older plan's top speed is kept exactly, even between two steps of the slider" {
  tab = open_with_text(older_plan.replace(`"value":750`, `"value":753`))
  expect tab.attribute("Cruising speed", "aria-valuetext") == "7.53 m/s"
  tab.click("Lay rows")
  expect top_speed(tab) == 753
}
