import json
import test_tabs { BrowserTab, css, open_blank_tab }
import ./pages { open_file, open_with, open_with_text, saved_plan, slide }
import ./rules/examples { Example }
import ./rules/plan { Plan }
import ./rules/samples { gapped_row }

with test_tabs

fn reading(tab: BrowserTab) -> Text? { tab.attribute("Shortest pause", "aria-valuetext") }

// The page saved this before it had a shortest pause.
const older_plan = `{"stet_version":2,"outline":[{"x":1800,"y":1000},{"x":7800,"y":1000},`
  + `{"x":7800,"y":3000},{"x":1800,"y":3000}],"strips":[],`
  + `"route":[{"x":800,"y":1200},{"x":8800,"y":1200}],"speed":[{"at":0,"value":600}],`
  + `"flow":[{"at":0,"value":360}],"left":[{"from":1000,"to":4000},{"from":4300,"to":7000}],`
  + `"right":[{"from":1000,"to":4000},{"from":4300,"to":7000}],"boom":{"swath":500,"height":200},`
  + `"lag":{"opening":12,"closing":8},"wind":{"speed":0,"from":270},"tank":8,"target":40,`
  + `"cruise":600,"margins":{"speed_steps":0,"turn_steps":0,"lag_steps":0}}`

test "an older plan has no shortest pause, and one that's set is undone, kept and saved" {
  set_time_limit(120s)
  tab = open_with_text(older_plan)
  expect reading(tab) == "0 ms" and saved_plan(tab) == gapped_row()
  slide(tab, "Shortest pause", 7)
  tab.click("Undo")
  expect reading(tab) == "0 ms" and tab.is_disabled("Undo")
  tab.click("Redo")
  expect reading(tab) == "350 ms"
  tab.reload()
  expect reading(tab) == "350 ms"
  tab.click("Save")
  open_file(tab, older_plan)
  expect reading(tab) == "0 ms"
  open_file(tab, tab.downloads()[0].text())
  expect reading(tab) == "350 ms" and saved_plan(tab) == Plan { ..gapped_row(), shortest_pause: 7 }
}

test "the examples have no shortest pause, and no plan's is past the slider's ends" {
  expect Example.all.all(example => example.plan().shortest_pause == 0)
  good = json.encode(Plan { ..gapped_row(), shortest_pause: 30 })
  expect json.try_decode<Plan>(good) is not none
  bad = good.replace(`"shortest_pause":30`, each(`"shortest_pause":31`, `"shortest_pause":-1`))
  expect json.try_decode<Plan>(bad) is none
}

test "the shortest pause is set by keyboard, in steps of 50 ms up to 1500" {
  tab = open_with(gapped_row())
  tab.focus("Closing lag")
  tab.press("tab")
  tab.press("right")
  expect reading(tab) == "50 ms"
  tab.press("end")
  expect reading(tab) == "1500 ms" and saved_plan(tab).shortest_pause == 30
}

test "the shortest pause is set on a phone" {
  tab = open_blank_tab()
  tab.add_touch_screen()
  tab.resize(360, 740)
  tab.store(:local, "plan", older_plan)
  tab.visit("/")
  tab.tap("Shortest pause")
  expect saved_plan(tab).shortest_pause == 15 and not tab.overflows_horizontally(css("html"))
}
