import test_tabs { BrowserTab }
import ./pages { open_with, saved_plan }
import ./rules/samples { meters, top_row }

with test_tabs

fn hold(tab: BrowserTab, key: Str, steps: Int) {
  tab.key_down(key)
  for _ in 1..steps { tab.key_repeat(key) }

  tab.key_up(key)
}

test "a held arrow key is one step of Undo, and the press before it is another" {
  tab = open_with(top_row())
  tab.press_in("Corner 1", "right")
  hold(tab, "down", 4)
  expect saved_plan(tab).outline[0] == meters(18, 11).moved(25, 0)
  tab.click("Undo")
  expect saved_plan(tab).outline[0] == meters(18, 10).moved(25, 0)
  tab.click("Undo")
  expect saved_plan(tab) == top_row() and tab.is_disabled("Undo")
}
