import json
import test_tabs { BrowserTab, css }
import ./pages { open_with_text, saved_plan }
import ./rules/examples { Example }
import ./rules/samples { one_pass }

with test_tabs

const notice = "The saved plan couldn't be read."

fn overfull_plan() -> Text { json.encode(one_pass()).replace(`"tank":8`, `"tank":41`) }

fn offered_text(tab: BrowserTab) -> Text? {
  tab.click("Download its text")
  tab.downloads().last()?.text()
}

test "a plan that can't be read is reported, and still offered after the example is edited" {
  tab = open_with_text(overfull_plan())
  expect tab.is_visible(notice) and tab.count(css(".corner")) == 5
  tab.click("Match flow to speed")
  expect saved_plan(tab).outline == Example.creek.plan().outline
  expect offered_text(tab) == overfull_plan()
}
