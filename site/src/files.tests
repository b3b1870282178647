import json
import test_tabs { css, open_blank_tab }
import ./figures { verdict }
import ./pages { open_file, open_with, saved_plan }
import ./rules/examples { Example }
import ./rules/samples { one_pass }

with test_tabs

test "a saved plan opens again as it was" {
  tab = open_with(one_pass())
  tab.click("Save")
  tab.click("New")
  tab.click("Empty map")
  expect tab.is_disabled("Play")
  open_file(tab, tab.downloads()[0].text())
  expect saved_plan(tab) == one_pass()
}

test "a file that isn't a plan, or has impossible numbers in it, changes nothing" {
  good = json.encode(one_pass())
  tab = open_with(one_pass())
  open_file(
    tab,
    each(
      "a shopping list",
      good.replace(`"value":600`, `"value":0`),
      good.replace(`"to":7200`, `"to":5`),
    ),
  )
  expect tab.has_text(css(".toast"), "That file isn't a plan") and tab.is_disabled("Undo")
}

test "each example has spray in its buffers as drawn, and can be undone" {
  tab = open_with(one_pass())
  for example in Example.all {
    tab.click("New")
    tab.click(example.label)
    expect verdict(tab, :drawn).ends_with("mL in buffers")
    expect verdict(tab, :suggested) == "Buffers dry"
    tab.click("Undo")
    expect saved_plan(tab) == one_pass()
  }
}

test "typing in the menu doesn't set off a shortcut" {
  tab = open_with(one_pass())
  tab.click("New")
  tab.press("s")
  expect tab.is_checked("As drawn")
}

test "a damaged save gives way to the first example" {
  tab = open_blank_tab()
  tab.store(:local, "plan", "\{")
  tab.visit("/")
  expect tab.count(css(".strip")) == 2
}
