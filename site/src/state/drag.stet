// Turns the pointer's events into a drag, which gesture.stet keeps.
import browser
import ../rules/parts { Part }
import ../rules/plan { Plan }
import ../rules/track_edits { Grip }
import ./editor
import ./fingers
import ./gesture { Drag, Held }
import ./saved
import ./tools

// A hand that means to click, or to drag straight up, still strays by this many pixels.
const slack = 3.0

pub fn can_begin(event: PointerEvent) -> Bool {
  press = browser.event_of(event.handle)?.as<browser.PointerEvent>()
  is_second = press.map(it => fingers.is_second(it)) == true
  event.button == 0 and not gesture.is_dragging and not ends_typing(event) and not is_second
}

// A mouse's press comes after a field's change, but a finger's comes before it. If that selected
// something else, the field would go and take its number with it. So it only ends the typing.
pub fn ends_typing(event: PointerEvent) -> Bool {
  (event.touch or event.pen) and document.active_element?.matches(".inspector input") == true
}

pub fn end_typing() {
  if document.active_element is some(field) { field.blur() }
}

// `base` differs from the saved plan if the press has just added the thing that it holds.
pub fn begin(event: PointerEvent, held: Held, take base: Plan) {
  if not can_begin(event) { return }
  gesture.hold(Drag {
    held,
    base,
    tool: tools.current,
    pointer: event.id,
    start_x: event.client_x,
    start_y: event.client_y,
  })
}

pub fn grab(event: PointerEvent, part: Part, grip: Grip = :whole) {
  begin(event, :part(part, grip), saved.plan)
}

// The drag that this event belongs to, if there is one.
pub fn of(event: PointerEvent) -> Drag? {
  if gesture.drag?.pointer == event.id { gesture.drag } else { none }
}

// How far the pointer has come, as shares of the width and the height of the handler's element.
pub fn travel(drag: Drag, event: PointerEvent) -> (F64, F64) {
  (
    beyond_slack(event.client_x - drag.start_x) / event.width,
    beyond_slack(event.client_y - drag.start_y) / event.height,
  )
}

fn beyond_slack(pixels: F64) -> F64 {
  if pixels.abs() < slack { 0.0 } else { pixels }
}

pub fn finish(event: PointerEvent) {
  if of(event) is not none { editor.commit() }
}
