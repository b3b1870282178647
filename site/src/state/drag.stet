// What the pointer is holding. Only one thing is dragged at a time.
import browser
import ../rules/geometry { Point }
import ../rules/parts { Part }
import ../rules/plan { Plan }
import ../rules/spray { Side }
import ../rules/track_edits { Grip }
import ./editor
import ./sketch { Tool }

pub type Held = part(Part, Grip) | new_burst(Side, anchor: Int) | tap(Point, reach: F64)

// Each move is worked out from `base`, the plan as it was when the drag began.
pub data Drag { held: Held, base: Plan, tool: Tool, pointer: Int, start_x: F64, start_y: F64 }

// A hand that means to click, or to drag straight up, still strays by this many pixels.
const slack = 3.0

var current: Drag? = none

pub live is_active = @current is not none

pub fn can_begin(event: PointerEvent) -> Bool {
  event.button == 0 and @current is none and not ends_typing(event) and not is_second_finger(event)
}

// This is true of a third finger too, and of any that comes down before all the others have lifted.
fn is_second_finger(event: PointerEvent) -> Bool {
  event.touch and browser.event_of(event.handle)?.as<browser.PointerEvent>()?.is_primary == false
}

// Two fingers never edit, wherever on the page the second one lands.
pub fn watch_fingers(page: Element) {
  page.on_pointerdown(
    event => if event.pointer_type == "touch" and not event.is_primary { drop() },
    capture: true,
  )
}

// A mouse's press comes after a field's change, but a finger's comes before it. If that selected
// something else, the field would go and take its number with it. So it only ends the typing.
pub fn ends_typing(event: PointerEvent) -> Bool {
  (event.touch or event.pen) and document.active_element?.matches(".inspector input") == true
}

pub fn end_typing() {
  if document.active_element is some(field) { field.blur() }
}

// `base` differs from the saved plan if the press has just added the thing that it holds.
pub fn begin(event: PointerEvent, held: Held, take base: Plan) {
  if not can_begin(event) { return }
  editor.preview(base)
  editor.select(if held is :part(part, _) { some(part) } else { none })
  @current = Drag {
    held,
    base,
    tool: sketch.tool,
    pointer: event.id,
    start_x: event.client_x,
    start_y: event.client_y,
  }
}

pub fn grab(event: PointerEvent, part: Part, grip: Grip = :whole) {
  begin(event, :part(part, grip), editor.saved)
}

// The drag that this event belongs to, if there is one.
pub fn of(event: PointerEvent) -> Drag? {
  if @current?.pointer == event.id { @current } else { none }
}

// How far the pointer has come, as shares of the width and the height of the handler's element.
pub fn Drag.travel(self, event: PointerEvent) -> (F64, F64) {
  (
    beyond_slack(event.client_x - @start_x) / event.width,
    beyond_slack(event.client_y - @start_y) / event.height,
  )
}

fn beyond_slack(pixels: F64) -> F64 {
  if pixels.abs() < slack { 0.0 } else { pixels }
}

pub fn finish(event: PointerEvent) {
  if of(event) is not none { editor.commit() }
}

pub fn abandon(event: PointerEvent) {
  if of(event) is not none { drop() }
}

// Goes back to how things were before the press. One that starts a strip has put its tool down.
fn drop() {
  tool = @current?.tool else return
  editor.cancel()
  sketch.choose(tool)
}

pub fn forget() { @current = none }
