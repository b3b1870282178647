// These use nothing but keys, and move the focus only as a person could.
import test_tabs { BrowserTab, css, role }
import ./pages { click_map, open_with, saved_plan }
import ./rules/land { Strip }
import ./rules/plan { Plan }
import ./rules/samples { ditch_at, meters, one_pass }
import ./rules/spans { Span }

with test_tabs

fn tab_to(tab: BrowserTab, target: Str) {
  for _ in 0..80 {
    if tab.is_focused(target) { return }
    tab.press("tab")
  }

  panic("Tab never gets there")
}

fn press_all(tab: BrowserTab, keys: Str) {
  for key in keys.words() { tab.press(key) }
}

test "a buffer's width and a burst's end can be typed" {
  set_time_limit(120s)
  tab = open_with(Plan { ..one_pass(), strips: [ditch_at(48)] })
  tab_to(tab, "Buffer 1, end")
  press_all(tab, "enter ctrl+a 8 enter")
  expect saved_plan(tab).strips[0].width == 800
  tab_to(tab, "Left burst 1")
  press_all(tab, "enter tab ctrl+a 5 0 enter")
  expect saved_plan(tab).left == [Span { from: 1200, to: 5000 }]
}

test "Enter goes from every handle to its own fields, and Escape goes back to its part" {
  set_time_limit(120s)
  tab = open_with(Plan { ..one_pass(), strips: [ditch_at(48)] })
  tab_to(tab, "Corner 1")
  var visited = 0
  while visited < tab.count(css("div[role=button]")) {
    if tab.count(css("div[role=button]:focus")) == 1 {
      handle = tab.name_of(css(":focus"))
      tab.press("enter")
      expect tab.count(css(".inspector input:focus")) == 1
      expect tab.texts(css(".inspector strong")) == [handle.cut(',').0]
      tab.press("escape")
      expect tab.name_of(css(":focus")).cut(',').0 == handle.cut(',').0
      tab_to(tab, handle)
      visited += 1
    }

    tab.press("tab")
  }

  expect visited == 12 and tab.is_disabled("Undo")
}

test "Escape drops a number that's half typed" {
  tab = open_with(one_pass())
  tab_to(tab, "Corner 1")
  press_all(tab, "enter ctrl+a 9 escape")
  expect tab.is_focused("Corner 1") and tab.value("East") == "18.00" and tab.is_disabled("Undo")
}

test "a buffer can be marked" {
  tab = open_with(one_pass())
  tab.press("b")
  tab_to(tab, "Map cursor")
  tab.press("shift+left")
  expect tab.texts(css(".next-point")) == ["43.00 m east, 28.00 m south"]
  press_all(tab, "enter shift+down shift+down")
  expect saved_plan(tab).strips == [Strip { from: meters(43, 28), to: meters(43, 33), width: 300 }]
}

test "the dose at a place can be read" {
  tab = open_with(one_pass())
  tab_to(tab, "Map cursor")
  press_all(tab, "shift+down shift+down left")
  expect tab.texts(css(".probe")) == ["0.0 L/ha outside the field, at 47.50 m east, 38.00 m south"]
}

test "every tool draws by keys just what it draws by clicks" {
  set_time_limit(120s)
  tool = each("Field", "Path", "Buffer")
  is_one_press = tool == "Buffer"
  tab = open_with(one_pass())
  tab.click(tool)
  click_map(tab, [(48, 28), (53, 28), (53, 23), (53, 23)][..if is_one_press { 1 } else { 4 }])
  clicked = saved_plan(tab)
  expect clicked != one_pass()
  tab.click("Undo")

  tab_to(tab, tool)
  tab.press("enter")
  tab_to(tab, "Map cursor")
  press_all(
    tab,
    if is_one_press { "enter" } else { "enter shift+right space shift+up enter enter" },
  )
  expect saved_plan(tab) == clicked
}

test "a point can be added to the field and to the path" {
  set_time_limit(120s)
  tab = open_with(one_pass())
  for handle in ["Corner 4", "Waypoint 2"] {
    tab_to(tab, handle)
    tab.press("enter")
    tab_to(tab, role(:button, "Add a point"))
    press_all(tab, "enter shift+left shift+left")
  }

  expect saved_plan(tab).outline == one_pass().outline + [meters(13, 28)]
  expect saved_plan(tab).route == [meters(6, 28), meters(43, 28), meters(90, 28)]
}

test "everything that has a tip can be given the focus" {
  tab = open_with(one_pass())
  expect tab.count(css("[data-tip]")) > 0
  expect tab.count(css("[data-tip]:not(button, [tabindex='0'])")) == 0
}
