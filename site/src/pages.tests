// Helpers for the page tests.
import json
import test_tabs { BrowserTab, open_blank_tab }
import ./rules/plan { Plan }

pub fn open_with(plan: Plan) -> BrowserTab {
  tab = open_blank_tab()
  tab.resize(1440, 900)
  tab.store(:local, "plan", json.encode(plan))
  tab.visit("/")
  tab
}

pub fn saved_plan(tab: BrowserTab) -> Plan {
  json.try_decode<Plan>(tab.stored(:local, "plan") else "") else panic("no plan is saved")
}

pub fn slide(tab: BrowserTab, slider: Str, value: Int) {
  tab.type(slider, "{value}")
  tab.press("tab")
}
