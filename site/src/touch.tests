import json
import test_tabs { BrowserTab, css, open_blank_tab }
import ./pages { saved_plan }
import ./rules/plan { Plan }
import ./rules/samples { ditch_at, one_pass }

with test_tabs

fn open_tablet() -> BrowserTab {
  tab = open_blank_tab()
  tab.add_touch_screen()
  tab.resize(1440, 900)
  tab.store(:local, "plan", json.encode(Plan { ..one_pass(), strips: [ditch_at(48)] }))
  tab.visit("/")
  tab
}

test "a buffer's width is kept when she taps the map to finish typing it" {
  tab = open_tablet()
  tab.focus("Buffer 1, start")
  tab.type("Width", "8")
  tab.finger_down(css("#map"), 30.0, 300.0)
  tab.finger_up()
  expect saved_plan(tab).strips[0].width == 800
}
