import test_tabs { BrowserTab }
import ./pages { is_untouched, listed_times, open_for_touch, saved_plan }
import ./rules/samples { gapped_row, row_over_creek }
import ./rules/settings { Setting }

with test_tabs

const creek_times: List<Text> = ["1.10", "7.90", "8.50", "11.30"]

// What a slider's label reads, and where its thumb is.
fn shown(tab: BrowserTab, slider: Str) -> (Text, Text) {
  (tab.attribute(slider, "aria-valuetext") else "", tab.value(slider))
}

// Swipes straight up, or down if `pixels` is negative, and expects the page to scroll.
fn swipe(tab: BrowserTab, slider: Str, x: F64, pixels: F64) {
  top = tab.bounding_box(slider).y
  tab.finger_down(slider, x, 8.0)
  tab.finger_move(slider, x, 8.0 - pixels)
  tab.finger_up()
  expect (top - tab.bounding_box(slider).y) * pixels > 0.0
}

// Slides a finger from the left end to a value, and leaves it there.
fn slide_to(tab: BrowserTab, setting: Setting, value: Int) {
  thumb = 16.0
  travel = tab.bounding_box(setting.label).width - thumb
  tab.finger_down(setting.label, thumb / 2.0, 8.0)
  tab.finger_move(setting.label, thumb / 2.0 + travel * F64(value) / F64(setting.most), 8.0)
  expect shown(tab, setting.label) == (setting.text_of(value), "{value}")
}

test "a swipe up from Closing lag only scrolls" {
  tab = open_for_touch(row_over_creek())
  tab.hover("Closing lag")
  swipe(tab, "Closing lag", 20.0, 200.0)
  expect shown(tab, "Closing lag") == ("400 ms", "8") and is_untouched(tab, row_over_creek())
  expect listed_times(tab) == creek_times
}

test "a swipe up from Shortest pause leaves it at 0, and a tap there sets it" {
  tab = open_for_touch(row_over_creek())
  tab.hover("Shortest pause")
  swipe(tab, "Shortest pause", tab.bounding_box("Shortest pause").width / 2.0, 200.0)
  expect shown(tab, "Shortest pause") == ("0 ms", "0") and is_untouched(tab, row_over_creek())
  tab.tap("Shortest pause")
  expect shown(tab, "Shortest pause") == ("750 ms", "15") and saved_plan(tab).shortest_pause == 15
}

test "an interrupted slide of Shortest pause is dropped, and the next is one step of Undo" {
  tab = open_for_touch(gapped_row())
  slide_to(tab, :shortest_pause, 8)
  tab.cancel_touch()
  expect shown(tab, "Shortest pause") == ("0 ms", "0") and is_untouched(tab, gapped_row())
  expect listed_times(tab) == ["1.10", "6.30", "6.60", "11.30"]
  slide_to(tab, :shortest_pause, 8)
  tab.finger_up()
  expect shown(tab, "Shortest pause") == ("400 ms", "8") and listed_times(tab) == ["1.10", "11.30"]
  tab.click("Undo")
  expect shown(tab, "Shortest pause") == ("0 ms", "0") and is_untouched(tab, gapped_row())
}

test "an interrupted slide of Lag margin is dropped" {
  tab = open_for_touch(row_over_creek())
  tab.click("Suggested")
  slide_to(tab, :lag_margin, 5)
  tab.cancel_touch()
  expect shown(tab, "Lag margin") == ("0 ms", "0") and listed_times(tab) == creek_times
}
