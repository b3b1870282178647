import test_tabs { BrowserTab, css, wait }
import ./figures { liquid }
import ./pages { open_with }
import ./rules/plan { Plan }
import ./rules/samples { meters, one_pass }

with test_tabs

fn time_shown(tab: BrowserTab) -> Text { tab.texts(css(".clock strong"))[0] }

test "the playhead paints only as far as it has come" {
  // By tick 140 the nozzles have been open for 88 ticks, and the drone has flown 42 m.
  tab = open_with(one_pass())
  expect tab.texts(css(".clock")) == ["0:14.40 / 0:14.40"]
  tab.type("Playhead", "140")
  expect tab.texts(css(".liquid dd")) == ["0.528 L", "0.000 L", "none", "7.472 L", "8.000 L"]
  expect tab.texts(css(".when")) == ["at 0:07.00", "at 0:07.00"]
  expect tab.attribute(css(".drone"), "transform") == "translate(4800 2800) rotate(0)"
  expect tab.count(css(".fan")) == 2
  tab.type("Playhead", "51")
  expect liquid(tab, "On the field") == "0.000 L" and tab.count(css(".fan")) == 0
}

test "Play starts over from the end, keeps time, and stops by itself" {
  tab = open_with(one_pass())
  tab.set_frame_rate(5)
  tab.click("Play")
  wait(2s)
  tab.click("Pause")
  paused_at = time_shown(tab)
  expect "0:07.00" <= paused_at <= "0:08.00"
  wait(1s)
  expect time_shown(tab) == paused_at
  tab.type("Playback speed", "16")
  tab.click("Play")
  wait(1s)
  expect time_shown(tab) == "0:14.40" and tab.is_visible("Play")
}

test "the skip buttons go from waypoint to waypoint" {
  tab = open_with(Plan { ..one_pass(), route: [meters(6, 28), meters(66, 28), meters(66, 40)] })
  tab.click("Previous waypoint")
  expect time_shown(tab) == "0:12.00"
  tab.click("Previous waypoint")
  expect time_shown(tab) == "0:10.00"
  tab.click("Next waypoint")
  expect time_shown(tab) == "0:12.00"
}

test "the timeline zooms in on the playhead, and follows it" {
  tab = open_with(one_pass())
  tab.type("Playhead", "144")
  tab.click("Show less time")
  tab.click("Show less time")
  expect tab.texts(css(".mark")) == ["0:06", "0:07", "0:08"]
  tab.click("Previous waypoint")
  expect tab.texts(css(".mark")) == ["0:00", "0:01", "0:02", "0:03"]
  tab.type("Scroll the timeline", "200")
  expect tab.texts(css(".mark")) == ["0:10", "0:11", "0:12", "0:13"]
  expect time_shown(tab) == "0:00.00"
}

test "there's nothing to play until there's a path" {
  tab = open_with(Plan.blank())
  expect tab.is_disabled("Play") and tab.has_text(css(".timeline"), "There's no flight yet.")
}

test "a drone that's heading south sprays east from its left nozzle" {
  tab = open_with(Plan { ..one_pass(), route: [meters(40, 2), meters(40, 54)], right: [] })
  tab.type("Playhead", "100")
  expect tab.attribute(css(".drone"), "transform") == "translate(4000 3200) rotate(90)"
  expect tab.bounding_box(css(".fan")).x > tab.bounding_box(css(".drone .body")).x
  expect tab.texts(css(".name.nozzle small")) == ["on", "off"]
}

// A test tab doesn't pass a held Ctrl on to the wheel, so zooming by the wheel can't be tried here.
test "the wheel pans the timeline when it's turned sideways, and only then" {
  tab = open_with(one_pass())
  tab.click("Show less time")
  marks = tab.texts(css(".mark"))
  tab.scroll_by(css("#lane-flow"), 0.0, -100.0)
  expect tab.texts(css(".mark")) == marks and marks[0] == "0:08"
  tab.scroll_by(css("#lane-flow"), -5000.0, 0.0)
  expect tab.texts(css(".mark"))[0] == "0:00"
}
