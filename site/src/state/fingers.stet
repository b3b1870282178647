// One finger edits, and two never do. This file says what counts as a second finger, and four
// places share the job of acting on one:
//
// - `watch` takes back the drag that the first finger began, wherever on the page the second lands.
// - drag.stet lets no second finger begin a drag of its own.
// - views/range_input.stet puts a slider back, since the browser moves those and no drag holds one.
// - views/stage.stet zooms the map, if both fingers are on it. That never changes the plan.
//
// A touch that the browser interrupts, or takes over for a scroll, is taken back in the same way.
import browser
import ./gesture

// This is true of a third finger too, and of any that comes down before all the others have lifted.
pub fn is_second(press: browser.PointerEvent) -> Bool {
  press.pointer_type == "touch" and not press.is_primary
}

// A finger that lands during a scroll sends no pointer events, so a slider has to go by touches.
pub fn is_second_touch(start: browser.TouchEvent) -> Bool { start.touches.size > 1 }

// The page hears these first, so nothing that stops an event can hide it.
pub fn watch(page: Element) {
  page.on_pointerdown(event => if is_second(event) { gesture.take_back_drag() }, capture: true)
  page.on_pointercancel(
    event => if event.pointer_id == gesture.drag?.pointer { gesture.take_back_drag() },
    capture: true,
  )
}
