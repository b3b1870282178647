import json
import test_tabs { BrowserTab, css }
import ./figures { score, tank, verdict }
import ./pages { listed, listed_for_both, open_file, open_with, open_with_text, saved_plan, slide }
import ./rules/examples { Example }
import ./rules/margins { Margins }
import ./rules/plan { Plan }
import ./rules/samples { creek_along, row_over_creek, top_row, widest_margins }
import ./rules/spray { Boom, Wind }

with test_tabs

fn readings(tab: BrowserTab) -> List<Text> { tab.texts(css(".margins .reading")) }

test "the margins start at zero, go up to their widest, and are saved and undone" {
  tab = open_with(top_row())
  expect readings(tab) == ["0.0 m/s", "0°", "0 ms"]
  sliders = ["Wind speed margin", "Wind direction margin", "Lag margin"]
  for slider in sliders { tab.press_in(slider, "right") }

  expect readings(tab) == ["0.1 m/s", "5°", "50 ms"]
  for slider in sliders { tab.press_in(slider, "end") }

  tab.click("Undo")
  expect readings(tab) == ["3.0 m/s", "45°", "50 ms"]
  tab.click("Redo")
  tab.reload()
  expect readings(tab) == ["3.0 m/s", "45°", "300 ms"]
  tab.click("Save")
  slide(tab, "Lag margin", 0)
  open_file(tab, tab.downloads()[0].text())
  expect saved_plan(tab) == Plan { ..top_row(), margins: widest_margins }
}

// The page saved this before it had margins.
const older_plan = `{"stet_version":2,"outline":[{"x":1800,"y":1000},{"x":7800,"y":1000},`
  + `{"x":7800,"y":3000},{"x":1800,"y":3000}],"strips":[],`
  + `"route":[{"x":800,"y":1200},{"x":8800,"y":1200}],"speed":[{"at":0,"value":600}],`
  + `"flow":[{"at":0,"value":360}],"left":[{"from":1000,"to":7000}],`
  + `"right":[{"from":1000,"to":7000}],"boom":{"swath":500,"height":200},`
  + `"lag":{"opening":12,"closing":8},"wind":{"speed":0,"from":270},"tank":8,"target":40,`
  + `"cruise":600}`

test "the examples have no margins, and nor does an older plan, from the browser or a file" {
  expect Example.all.all(example => example.plan().margins == Margins {})
  is_file = each(false, true)
  tab = if is_file {
    open_with(Plan { ..top_row(), margins: widest_margins })
  } else {
    open_with_text(older_plan)
  }

  if is_file { open_file(tab, older_plan) }
  expect readings(tab) == ["0.0 m/s", "0°", "0 ms"] and saved_plan(tab) == top_row()
}

test "a plan's own wind and lags can't pass their sliders' tops, and nor can its margins" {
  good = json.encode(Plan { ..top_row(), margins: widest_margins })
  (from, to) = each(
    (`"speed":0`, `"speed":810`),
    (`"opening":12`, `"opening":31`),
    (`"closing":8`, `"closing":31`),
    (`"speed_steps":30`, `"speed_steps":31`),
    (`"turn_steps":9`, `"turn_steps":10`),
    (`"lag_steps":6`, `"lag_steps":7`),
  )
  expect json.try_decode<Plan>(good) is not none
  expect json.try_decode<Plan>(good.replace(from, to)) is none
}

test "laying rows and drafting tracks ignore the margins" {
  plan = Example.creek.plan()
  tab = open_with(Plan { ..plan, route: [], left: [], right: [], margins: widest_margins })
  for button in ["Lay rows", "Slow for turns", "Fit nozzles to field"] { tab.click(button) }

  expect saved_plan(tab) == Plan { ..plan, margins: widest_margins }
}

test "the list says which switches a margin moved, and the card says what that costs" {
  tab = open_with(row_over_creek())
  tab.click("Suggested")
  expect score(tab, :suggested) == "18.4% on target" and tab.count(css(".cost")) == 0
  slide(tab, "Lag margin", 2)
  expect listed_for_both(tab) == ["1.10 Valve lag", "7.80 Margin", "8.60 Margin", "11.30 Valve lag"]
  expect tank(tab) == "6.920 L"
  expect score(tab, :suggested) == "17.9% on target"
  expect tab.texts(css(".cost")) == ["18.4% with no margins"]
  tab.click("List them")
  tab.click("Download CSV")
  expect tab.downloads()[0].text().lines()[..4] == [
    "send_s,along_m,nozzle,turn", "1.10,6.60,Left,On", "1.10,6.60,Right,On", "7.80,46.80,Left,Off",
  ]
  tab.click("Close")
  slide(tab, "Opening lag", 0)
  expect listed(tab, "Left")
    == ["1.70 Valve lag", "7.80 Margin", "9.10 Lag and buffer", "11.30 Valve lag"]
}

fn stated_range(plan: Plan) -> List<Text> {
  tab = open_with(plan)
  tab.click("List them")
  tab.texts(css("dialog .range"))
}

test "the list states its range" {
  wind = Wind { speed: 300, from: 270 }
  margins = Margins { speed_steps: 20, lag_steps: 2 }
  expect stated_range(Plan { ..row_over_creek(), wind, margins }) == [
    "These times hold for a wind of 1.0 to 5.0 m/s from 270°, an opening lag of 500 to 700 ms "
      + "and a closing lag of 300 to 500 ms.",
  ]
}

test "the stated directions go round north" {
  wind = Wind { speed: 400, from: 350 }
  expect stated_range(Plan { ..top_row(), wind, margins: Margins { turn_steps: 4 } }) == [
    "These times hold for a wind of 4.0 m/s from 330° round to 10°, an opening lag of 600 ms "
      + "and a closing lag of 400 ms.",
  ]
}

test "a burst that a direction margin takes away is counted as left out" {
  boom = Boom { swath: 500, height: 300 }
  wind = Wind { speed: 400, from: 270 }
  tab = open_with(Plan { ..top_row(), strips: [creek_along(19)], boom, wind })
  tab.click("Suggested")
  slide(tab, "Wind direction margin", 5)
  expect listed(tab, "Left") == ["1.10 Valve lag", "11.30 Valve lag"] and listed(tab, "Right") == []
  expect tank(tab) == "7.400 L"
  tab.click("List them")
  expect tab.has_text(css("dialog .alert"), "Left out: 1 burst ")
}

test "as drawn, a buffer that's only in reach elsewhere in the range is at risk" {
  boom = Boom { swath: 500, height: 300 }
  wind = Wind { speed: 400, from: 270 }
  tab = open_with(Plan { ..top_row(), strips: [creek_along(19)], boom, wind })
  painted = tab.texts(css(".liquid dd")) + tab.texts(css(".coverage dd"))
  slide(tab, "Wind direction margin", 1)
  expect tab.texts(css(".verdict")) == ["Buffers dry", "Buffers dry"]
  expect not tab.has_text(css(".advice"), "buffer")
  slide(tab, "Wind direction margin", 5)
  expect tab.texts(css(".liquid dd")) + tab.texts(css(".coverage dd")) == painted
  expect tab.texts(css(".verdict")) == ["At risk within the margins", "Buffers dry"]
  expect tab.texts(css(".advice span")) == ["A buffer is at risk within the margins."]
  tab.click("Use the suggested times")
  expect tab.texts(css(".verdict")) == ["At risk within the margins", "Buffers dry"]
  expect tab.is_checked("Suggested") and not tab.has_text(css(".advice"), "buffer")
}

test "spray that lands in a buffer is said to, whatever the margins" {
  tab = open_with(Plan { ..row_over_creek(), margins: widest_margins })
  expect verdict(tab, :drawn).ends_with("mL in buffers")
  expect tab.texts(css(".advice span")) == ["Spray is landing in a buffer."]
}
