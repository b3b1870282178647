import json
import test_tabs { BrowserTab, css }
import ./figures { liquid, score, tank, verdict }
import ./pages { listed, open_file, open_for_touch, open_with, open_with_text, saved_plan, slide }
import ./rules/curve { Key }
import ./rules/examples { Example }
import ./rules/margins { Margins }
import ./rules/plan { Plan }
import ./rules/samples { creek, gapped_row, top_row_with }

with test_tabs

fn reading(tab: BrowserTab) -> Text? { tab.attribute("Shortest pause", "aria-valuetext") }

// The page saved this before it had a shortest pause.
const older_plan = `{"stet_version":2,"outline":[{"x":1800,"y":1000},{"x":7800,"y":1000},`
  + `{"x":7800,"y":3000},{"x":1800,"y":3000}],"strips":[],`
  + `"route":[{"x":800,"y":1200},{"x":8800,"y":1200}],"speed":[{"at":0,"value":600}],`
  + `"flow":[{"at":0,"value":360}],"left":[{"from":1000,"to":4000},{"from":4300,"to":7000}],`
  + `"right":[{"from":1000,"to":4000},{"from":4300,"to":7000}],"boom":{"swath":500,"height":200},`
  + `"lag":{"opening":12,"closing":8},"wind":{"speed":0,"from":270},"tank":8,"target":40,`
  + `"cruise":600,"margins":{"speed_steps":0,"turn_steps":0,"lag_steps":0}}`

test "an older plan has no shortest pause, and one that's set is undone, kept and saved" {
  set_time_limit(120s)
  tab = open_with_text(older_plan)
  expect reading(tab) == "0 ms" and saved_plan(tab) == gapped_row()
  slide(tab, "Shortest pause", 7)
  tab.click("Undo")
  expect reading(tab) == "0 ms" and tab.is_disabled("Undo")
  tab.click("Redo")
  expect reading(tab) == "350 ms"
  tab.reload()
  expect reading(tab) == "350 ms"
  tab.click("Save")
  open_file(tab, older_plan)
  expect reading(tab) == "0 ms"
  open_file(tab, tab.downloads()[0].text())
  expect reading(tab) == "350 ms" and saved_plan(tab) == Plan { ..gapped_row(), shortest_pause: 7 }
}

test "the examples have no shortest pause, and no plan's is past the slider's ends" {
  expect Example.all.all(example => example.plan().shortest_pause == 0)
  good = json.encode(Plan { ..gapped_row(), shortest_pause: 30 })
  expect json.try_decode<Plan>(good) is not none
  bad = good.replace(`"shortest_pause":30`, each(`"shortest_pause":31`, `"shortest_pause":-1`))
  expect json.try_decode<Plan>(bad) is none
}

test "the shortest pause is set by keyboard, in steps of 50 ms up to 1500" {
  tab = open_with(gapped_row())
  tab.focus("Closing lag")
  tab.press("tab")
  tab.press("right")
  expect reading(tab) == "50 ms"
  tab.press("end")
  expect reading(tab) == "1500 ms" and saved_plan(tab).shortest_pause == 30
}

test "the shortest pause is set on a phone" {
  tab = open_for_touch(gapped_row(), width: 360, height: 740)
  tab.tap("Shortest pause")
  expect saved_plan(tab).shortest_pause == 15 and not tab.overflows_horizontally(css("html"))
}

// Opens the list of switches, and gives what it says of pauses and of bursts that are left out.
fn remarks(tab: BrowserTab) -> List<Text> {
  tab.click("List them")
  found = tab.texts(css("dialog .pauses, dialog .alert"))
  tab.click("Close")
  found
}

// How many bars the left nozzle's track has for its bursts, its signal and its spray.
fn bar_counts(tab: BrowserTab) -> List<Int> {
  [
    tab.count(css("#lane-left .burst")),
    tab.count(css("#lane-left .signal")),
    tab.count(css("#lane-left .spray")),
  ]
}

test "the list, its file, the timeline and the totals spray through a pause, and As drawn doesn't" {
  set_time_limit(120s)
  tab = open_with(gapped_row())
  tab.click("Suggested")
  slide(tab, "Shortest pause", 6)
  expect tank(tab) == "6.860 L" and bar_counts(tab) == [2, 2, 2] and remarks(tab) == []
  slide(tab, "Shortest pause", 7)
  expect tank(tab) == "6.800 L" and bar_counts(tab) == [2, 1, 1]
  expect remarks(tab) == ["2 pauses are sprayed through, for being shorter than 350 ms."]
  tab.click("List them")
  expect tab.texts(css("tbody td")).chunks(7).map(row => row.join("|")) == [
    "1.10|6.60|Left|On|1.70|-0.60|Valve lag",
    "1.10|6.60|Right|On|1.70|-0.60|Valve lag",
    "11.30|67.80|Left|Off|11.70|-0.40|Valve lag",
    "11.30|67.80|Right|Off|11.70|-0.40|Valve lag",
  ]
  tab.click("Download CSV")
  expect tab.downloads()[0].text().lines() == [
    "send_s,along_m,nozzle,turn",
    "1.10,6.60,Left,On",
    "1.10,6.60,Right,On",
    "11.30,67.80,Left,Off",
    "11.30,67.80,Right,Off",
  ]
  tab.click("Close")
  tab.click("As drawn")
  expect tank(tab) == "6.908 L" and bar_counts(tab) == [2, 2, 2]
}

test "the list stops saying that a burst is left out once it's sprayed through" {
  tab = open_with(Plan { ..top_row_with([(1000, 4000), (4050, 4100), (4300, 7000)]), right: [] })
  expect remarks(tab) == ["Left out: 1 burst too close to a buffer, or too short for the valve."]
  slide(tab, "Shortest pause", 7)
  expect remarks(tab) == ["1 pause is sprayed through, for being shorter than 350 ms."]
}

test "the list says which pauses are lengthened for a buffer, which stays dry" {
  tab = open_with(Plan { ..gapped_row(), strips: [creek], shortest_pause: 20 })
  tab.click("Suggested")
  expect verdict(tab, :suggested) == "Buffers dry"
  expect listed(tab, "Left")
    == ["1.10 Valve lag", "7.90 Lag and buffer", "8.90 Pause for a buffer", "11.30 Valve lag"]
  expect remarks(tab) == [
    "2 pauses are sprayed through, for being shorter than 1000 ms.",
    "2 pauses are lengthened to at least 1000 ms, since spray there could reach a buffer.",
  ]
}

test "Refills follows the shortest pause" {
  flow = [Key { at: 0, value: 600 }]
  tab = open_with(Plan { ..top_row_with([(1000, 3000), (3300, 6400)]), tank: 1, flow })
  tab.click("Suggested")
  expect tab.texts(css(".refills button")) == ["Resume at 0:06.60"]
  expect tank(tab) == "0.300 L" and liquid(tab, "Loaded") == "2.000 L"
  slide(tab, "Shortest pause", 7)
  expect tab.texts(css(".refills button")) == ["Resume at 0:06.10"]
  expect tank(tab) == "0.200 L" and liquid(tab, "Loaded") == "2.000 L"
}

test "a trial goes on and follows the shortest pause, and so does the share with no margins" {
  set_time_limit(120s)
  tab = open_with(Plan { ..gapped_row(), margins: Margins { lag_steps: 2 } })
  tab.click("Suggested")
  tab.click("Try other conditions")
  tab.press_in("Trial opening lag", "home")
  tab.press_in("Trial closing lag", "end")
  expect tank(tab) == "6.812 L"
  slide(tab, "Shortest pause", 7)
  expect tab.is_visible("This is a trial") and tank(tab) == "6.776 L"
  tab.click("End the trial")
  expect score(tab, :suggested) == "19.7% on target"
  expect tab.texts(css(".cost")) == ["19.7% with no margins"]
}
