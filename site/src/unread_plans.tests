import json
import test_tabs { BrowserTab, css, open_tab, wait }
import ./pages { open_with, open_with_text, saved_plan, slide }
import ./rules/examples { Example }
import ./rules/samples { one_pass }

with test_tabs

const notice = "The saved plan couldn't be read."

fn overfull_plan() -> Text { json.encode(one_pass()).replace(`"tank":8`, `"tank":41`) }

fn offered_text(tab: BrowserTab) -> Text? {
  tab.click("Download its text")
  tab.downloads().last()?.text()
}

test "a plan that can't be read is reported, and still offered after the example is edited" {
  tab = open_with_text(overfull_plan())
  expect tab.is_visible(notice) and tab.count(css(".corner")) == 5
  tab.click("Match flow to speed")
  expect saved_plan(tab).outline == Example.creek.plan().outline
  expect offered_text(tab) == overfull_plan()
}

test "whatever the text and whatever she does next, it's offered unchanged until it's dismissed" {
  set_time_limit(120s)
  (text, is_edited) = each(
    (overfull_plan(), false),
    ("\{\"outline\":[", true),
    (" Bæk 🌾\r\n\t\\u0041 \n", true),
    ("", false),
  )

  tab = open_with_text(text)
  if is_edited {
    slide(tab, "Tank", 12)
    tab.click("Undo")
    tab.click("New")
    tab.click("Empty map")
  }

  wait(1m)
  tab.reload()
  expect tab.is_visible(notice) and offered_text(tab) == text
  tab.click("Dismiss")
  expect not tab.is_visible(notice)
  tab.reload()
  expect not tab.is_visible(notice)
  slide(tab, "Tank", 13)
  tab.reload()
  expect not tab.is_visible(notice) and saved_plan(tab).tank == 13
}

test "plans that another tab spoils are each offered, and dismissing one keeps her work" {
  tab = open_with(one_pass())
  for text in ["first", "second"] {
    tab.store(:local, "plan", text)
    wait(1s)
  }

  slide(tab, "Tank", 12)
  other = open_tab("/")
  expect other.count(css(".unread")) == 2
  other.click(css(".unread:first-child button", text: "Dismiss"))
  wait(1s)
  expect offered_text(tab) == "second" and saved_plan(tab).tank == 12
}

test "the text is offered even when the browser has no room to save anything" {
  tab = open_with(one_pass())
  tab.store(:local, "plan", overfull_plan(), is_heard: false)
  tab.set_storage_full(true)
  tab.reload()
  slide(tab, "Tank", 12)
  expect offered_text(tab) == overfull_plan()
}

test "nothing is said on a first visit, or of a plan that can be read" {
  tab = if each(false, true) { open_with(one_pass()) } else { open_tab("/") }
  expect not tab.is_visible(notice)
}
