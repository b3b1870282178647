import test_tabs { BrowserTab, css }
import ../pages { downloaded_times, is_untouched, open_for_touch, saved_plan, slide }
import ../rules/margins { Margins }
import ../rules/plan { Plan }
import ../rules/samples { gapped_row, row_over_creek }
import ../rules/settings { Setting }
import ../rules/trial { Dial }

with test_tabs

const creek_times: List<Text> = ["1.10", "7.90", "8.50", "11.30"]

// What a slider's label reads, and where its thumb is.
fn shown(tab: BrowserTab, slider: Str) -> (Text, Text) {
  (tab.attribute(slider, "aria-valuetext") else "", tab.value(slider))
}

// Swipes straight up, and expects the page to scroll.
fn swipe(tab: BrowserTab, slider: Str, x: F64, pixels: F64) {
  top = tab.bounding_box(slider).y
  tab.finger_down(slider, x, 8.0)
  tab.finger_move(slider, x, 8.0 - pixels)
  tab.finger_up()
  expect tab.bounding_box(slider).y < top
}

// Slides a finger from the left end to a value, and leaves it there.
fn slide_to(tab: BrowserTab, setting: Setting, value: Int) {
  thumb = 16.0
  travel = tab.bounding_box(setting.label).width - thumb
  tab.finger_down(setting.label, thumb / 2.0, 8.0)
  tab.finger_move(setting.label, thumb / 2.0 + travel * F64(value) / F64(setting.most), 8.0)
  expect shown(tab, setting.label) == (setting.text_of(value), "{value}")
}

test "a swipe up from Closing lag only scrolls" {
  tab = open_for_touch(row_over_creek())
  tab.hover("Closing lag")
  swipe(tab, "Closing lag", 20.0, 200.0)
  expect shown(tab, "Closing lag") == ("400 ms", "8") and is_untouched(tab, row_over_creek())
  expect downloaded_times(tab) == creek_times
}

test "a swipe up from Shortest pause leaves it at 0, and a tap there sets it" {
  tab = open_for_touch(row_over_creek())
  tab.hover("Shortest pause")
  swipe(tab, "Shortest pause", tab.bounding_box("Shortest pause").width / 2.0, 200.0)
  expect shown(tab, "Shortest pause") == ("0 ms", "0") and is_untouched(tab, row_over_creek())
  tab.tap("Shortest pause")
  expect shown(tab, "Shortest pause") == ("750 ms", "15") and saved_plan(tab).shortest_pause == 15
}

test "an interrupted slide of Shortest pause is dropped, and the next is one step of Undo" {
  tab = open_for_touch(gapped_row())
  slide_to(tab, :shortest_pause, 8)
  tab.cancel_touch()
  expect shown(tab, "Shortest pause") == ("0 ms", "0") and is_untouched(tab, gapped_row())
  expect downloaded_times(tab) == ["1.10", "6.30", "6.60", "11.30"]
  slide_to(tab, :shortest_pause, 8)
  tab.finger_up()
  expect shown(tab, "Shortest pause") == ("400 ms", "8")
    and downloaded_times(tab) == ["1.10", "11.30"]
  tab.click("Undo")
  expect shown(tab, "Shortest pause") == ("0 ms", "0") and is_untouched(tab, gapped_row())
}

test "what's selected stays so through a slide, whether that's interrupted or let go" {
  tab = open_for_touch(row_over_creek())
  tab.focus("Corner 1")
  slide_to(tab, :shortest_pause, 8)
  if each(true, false) { tab.cancel_touch() } else { tab.finger_up() }
  expect tab.texts(css(".inspector strong")) == ["Corner 1"]
}

test "an interrupted slide of Lag margin is dropped" {
  tab = open_for_touch(row_over_creek())
  tab.click("Suggested")
  slide_to(tab, :lag_margin, 5)
  tab.cancel_touch()
  expect shown(tab, "Lag margin") == ("0 ms", "0") and downloaded_times(tab) == creek_times
}

const with_margins = Plan {
  ..row_over_creek(),
  margins: Margins { speed_steps: 2, turn_steps: 1, lag_steps: 1 },
}

fn all_sliders() -> List<Text> {
  Setting.all.map(setting => "{setting.label}")
    + Dial.all.map(dial => "Trial {dial.setting.label.lower_ascii()}")
    + ["Playhead", "Scroll the timeline"]
}

// One slider for each thing that a slider can set.
const kinds: List<Text> = ["Lag margin", "Trial closing lag", "Playhead", "Scroll the timeline"]

// Every slider is in use. A trial is on, and the timeline is scrolled away from the playhead.
fn open_with_all_sliders() -> BrowserTab {
  tab = open_for_touch(with_margins)
  tab.click("Suggested")
  tab.click("Try other conditions")
  slide(tab, "Trial opening lag", -1)
  tab.tap("Show less time")
  slide(tab, "Scroll the timeline", 10)
  tab.focus("Play")
  expect tab.count(css("input[type=range]:enabled")) == all_sliders().size
  tab
}

fn all_shown(tab: BrowserTab) -> (Text, List<Text>) {
  (tab.screen(), all_sliders().map(slider => tab.value(slider)))
}

// Brings a slider low on the screen, with room to swipe up, and gives a place away from its thumb.
fn far_end(tab: BrowserTab, slider: Str) -> F64 {
  tab.hover(slider)
  tab.scroll_by(slider, 0.0, tab.bounding_box(slider).y - 775.0)
  0.85 * tab.bounding_box(slider).width
}

test "on every slider, a swipe that scrolls or a touch that's interrupted changes nothing" {
  set_time_limit(180s)
  tab = open_with_all_sliders()
  before = all_shown(tab)
  is_swipe = each(true, false)
  for slider in all_sliders() {
    x = far_end(tab, slider)
    if is_swipe {
      swipe(tab, slider, x, 60.0)
    } else {
      tab.finger_down(slider, x - 30.0, 8.0)
      tab.finger_move(slider, x, 8.0)
      expect tab.screen() != before.0
      tab.cancel_touch()
    }

    expect all_shown(tab) == before and is_untouched(tab, with_margins)
  }
}

test "two fingers change no slider, whichever of them is on it, and then one finger can" {
  set_time_limit(120s)
  tab = open_with_all_sliders()
  before = all_shown(tab)
  (page, slider) = (css(".app"), each(kinds))
  for order in ["first", "second", "second, during a scroll"] {
    x = far_end(tab, slider)
    beside = tab.bounding_box(slider).y - tab.bounding_box(page).y
    if order != "first" { tab.finger_down(page, 2.0, beside, finger: 2) }
    if order == "second, during a scroll" { tab.finger_move(page, 2.0, beside - 30.0, finger: 2) }
    tab.finger_down(slider, x, 8.0)
    if order == "first" { tab.finger_down(page, 2.0, beside, finger: 2) }
    tab.finger_up(finger: 2)
    tab.finger_move(slider, x - 20.0, 8.0)
    tab.finger_up()
    expect all_shown(tab) == before and is_untouched(tab, with_margins)
  }

  value = tab.value(slider)
  x = far_end(tab, slider)
  tab.finger_down(slider, x - 30.0, 8.0)
  tab.finger_move(slider, x, 8.0)
  tab.finger_up()
  expect tab.value(slider) != value
}

test "a swipe from the ruler doesn't stop the flight that's playing" {
  tab = open_for_touch(row_over_creek())
  tab.click("Play")
  swipe(tab, "Playhead", far_end(tab, "Playhead"), 100.0)
  expect tab.is_visible("Pause") and (tab.value("Playhead").to_int() else 999) < 200
}

test "once a slider is let go, it shows what's saved, even if it's back where it began" {
  // This speed is between two of the slider's steps, so the browser sees no change in going back.
  tab = open_for_touch(Plan { ..row_over_creek(), cruise: 1196 })
  slider = "Cruising speed"
  x = tab.bounding_box(slider).width - 2.0
  if each("finger", "mouse") == "finger" {
    tab.finger_down(slider, x, 8.0)
    for to in [100.0, x] { tab.finger_move(slider, to, 8.0) }

    tab.finger_up()
  } else {
    tab.point_at(slider, x, 8.0)
    tab.pointer_down()
    for to in [100.0, x] { tab.point_at(slider, to, 8.0) }

    tab.pointer_up()
  }

  expect shown(tab, slider).0 == Setting.cruise.text_in(saved_plan(tab))
}
