import test_tabs { BrowserTab, css }
import ../pages { open_for_touch, saved_plan }
import ../rules/plan { Plan }
import ../rules/samples { ditch_at, one_pass }
import ../rules/spans { Span }

with test_tabs

fn open_tablet() -> BrowserTab {
  open_for_touch(Plan { ..one_pass(), strips: [ditch_at(48)] }, width: 1440, height: 900)
}

test "a buffer's width is kept when she taps the map to finish typing it" {
  tab = open_tablet()
  tab.focus("Buffer 1, start")
  tab.type("Width", "8")
  tab.finger_down(css("#map"), 30.0, 300.0)
  tab.finger_up()
  expect saved_plan(tab).strips[0].width == 800
}

test "a typed number is kept wherever a finger goes down next, and goes to its own part" {
  set_time_limit(120s)
  tab = open_tablet()
  handles: List<Text> = ["Corner 1", "Buffer 1, end", "Speed key 1", "Right burst 1"]
  places = ["#lane-right .last-end", "#lane-flow", "#lane-left", "#map"].map(it => css(it))
  for i, target in handles + places {
    tab.focus("Left burst 1")
    tab.type("From", "{20 + i}")
    tab.finger_down(target, 4.0, 4.0)
    tab.finger_up()
    expect saved_plan(tab).left == [Span { from: 2000 + 100 * i, to: 7200 }]
  }

  // The next touch is heard as usual.
  tab.finger_down("Corner 2", 4.0, 4.0)
  expect tab.texts(css(".inspector strong")) == ["Corner 2"]
}
