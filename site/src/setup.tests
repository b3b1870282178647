import test_tabs { css, open_tab, wait }
import ./pages { open_with, saved_plan, slide }
import ./rules/samples { one_pass }

with test_tabs

test "each slider shows its value in its own unit, and keeps it after a reload" {
  tab = open_with(one_pass())
  slide(tab, "Wind speed", 340)
  slide(tab, "Wind from", 135)
  slide(tab, "Opening lag", 5)
  slide(tab, "Closing lag", 30)
  slide(tab, "Shortest pause", 7)
  slide(tab, "Swath", 650)
  slide(tab, "Height", 300)
  slide(tab, "Cruising speed", 730)
  slide(tab, "Tank", 12)
  slide(tab, "Target dose", 55)
  tab.reload()
  expect tab.texts(css(".setup .reading")) == [
    "3.4 m/s", "135° SE", "250 ms", "1500 ms", "350 ms", "6.5 m", "3.0 m", "7.3 m/s", "12 L",
    "55 L/ha",
  ]
  expect tab.attribute(css(".rose path"), "transform") == "rotate(135)"
}

test "Undo and Redo go back and forth a change at a time" {
  tab = open_with(one_pass())
  expect tab.is_disabled("Undo") and tab.is_disabled("Redo")
  slide(tab, "Tank", 12)
  slide(tab, "Tank", 20)
  tab.click("Undo")
  expect tab.value("Tank") == "12"
  tab.click("Undo")
  expect saved_plan(tab) == one_pass() and tab.is_disabled("Undo")
  tab.click("Redo")
  expect saved_plan(tab).tank == 12
}

test "a change in another tab shows here, and can't be undone from here" {
  first = open_with(one_pass())
  slide(first, "Tank", 12)
  slide(open_tab("/"), "Tank", 30)
  wait(1s)
  expect first.value("Tank") == "30" and first.is_disabled("Undo")
}

test "the plan can still be changed when the browser has no room to save it" {
  tab = open_with(one_pass())
  tab.set_storage_full(true)
  slide(tab, "Tank", 12)
  expect tab.is_visible("12 L")
}

test "dragging a slider shows each value, and is undone in one step" {
  tab = open_with(one_pass())
  box = tab.bounding_box("Tank")
  tab.point_at("Tank", box.width / 2.0, box.height / 2.0)
  tab.pointer_down()
  tab.point_at("Tank", box.width, box.height / 2.0)
  expect tab.is_visible("40.000 L") and saved_plan(tab).tank == 8
  tab.pointer_up()
  expect saved_plan(tab).tank == 40
  tab.click("Undo")
  expect saved_plan(tab) == one_pass()
}

test "on a laptop, every slider is in sight and clear of its label" {
  tab = open_with(one_pass())
  for (width, height) in [(1280, 720), (1440, 900), (1440, 940), (1440, 992)] {
    tab.resize(width, height)
    (panel, last) = (tab.bounding_box(css(".setup")), tab.bounding_box("Target dose"))
    expect last.y + last.height <= panel.y + panel.height
    margin = tab.bounding_box("Lag margin")
    expect margin.y + margin.height <= F64(height)
    for label in ["Shortest pause", "Cruising speed", "Wind direction margin"] {
      expect not tab.overflows_horizontally(css(".slider span", text: label))
    }
  }
}
