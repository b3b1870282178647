import test_tabs { BrowserTab, css }
import ../pages { is_untouched, open_for_touch }
import ../rules/samples { row_over_creek }

with test_tabs

const page = css(".app")
const stage = css(".map-stage")

fn scrolled(tab: BrowserTab) -> F64 { -tab.bounding_box(page).y }

// Swipes from a place on the screen straight up or down to another.
fn swipe(tab: BrowserTab, x: F64, from: F64, to: F64) {
  top = scrolled(tab)
  tab.finger_down(page, x, top + from)
  tab.finger_move(page, x, top + to)
  tab.finger_up()
}

// Turns the wheel beside the tools, until the page is scrolled this far.
fn scroll_to(tab: BrowserTab, top: F64) {
  tab.hover("Adjust")
  tab.scroll_by("Adjust", 0.0, top - scrolled(tab))
}

fn center_map(tab: BrowserTab, height: Int, offset: F64 = 0.0) {
  box = tab.bounding_box(stage)
  scroll_to(tab, scrolled(tab) + box.y + (box.height - F64(height)) / 2.0 + offset)
}

// Whether swipes at the screen's left edge bring the target into sight.
fn can_swipe_to(tab: BrowserTab, target: Str, height: Int) -> Bool {
  (high, low) = (20.0, F64(height) - 20.0)
  for _ in 0..10 {
    y = tab.bounding_box(target).y
    if 0.0 <= y <= low { return true }
    if y < 0.0 { swipe(tab, 10.0, high, low) } else { swipe(tab, 10.0, low, high) }
  }

  false
}

test "on a phone that's on its side, swipes lead from the map to the results and back to Save" {
  set_time_limit(120s)
  (width, height) = each((844, 390), (667, 375))
  tab = open_for_touch(row_over_creek(), width: width, height: height)
  for button in ["Adjust", "Buffer", "Zoom in"] {
    tab.tap(button)
    for target in [css(".ruler"), css(".coverage"), "Save"] {
      center_map(tab, height)
      expect can_swipe_to(tab, target, height) and is_untouched(tab, row_over_creek())
    }
  }
}

// The middle of a band along one edge of the screen that's 44 px across, and clear of the map.
fn clear_place(tab: BrowserTab, width: Int, height: Int) -> (F64, F64)? {
  box = tab.bounding_box(stage)
  if box.x >= 44.0 { return (22.0, F64(height) / 2.0) }
  if box.y >= 44.0 { return (F64(width) / 2.0, 22.0) }
  if box.y + box.height <= F64(height) - 44.0 { return (F64(width) / 2.0, F64(height) - 22.0) }
  none
}

test "on any screen, however the map lies on it, a band of 44 px is left that scrolls the page" {
  set_time_limit(120s)
  tab = open_for_touch(row_over_creek())
  tab.tap("Zoom in")
  tab.tap("Field")
  screens = [
    (844, 390), (667, 375), (568, 320), (932, 430), (1151, 480), (600, 420), (390, 300), (390, 800),
  ]
  for (width, height) in screens {
    tab.resize(width, height)
    for offset in [-60.0, -20.0, 0.0, 20.0, 60.0] {
      center_map(tab, height, offset: offset)
      (x, y) = clear_place(tab, width, height) else panic("the map covers {width} by {height}")
      top = scrolled(tab)
      swipe(tab, x, y, if y < 44.0 and top > 0.0 { y + 60.0 } else { max(y - 60.0, 0.0) })
      expect scrolled(tab) != top
    }
  }

  expect is_untouched(tab, row_over_creek())
}
