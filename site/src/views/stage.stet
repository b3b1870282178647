// The frame in which the map is panned and zoomed.
import browser
import extra/gestures { Pointers }
import extra/zoomable { Zoomable }
import extra/zoomable/zoom { Extent }
import ../rules/geometry { map_height, map_width }
import ../state/fingers

const most_zoom = 6.0

var shown = zoomable.Zoom.new()

// Zoomable never hears of a finger that draws, grabs something or lands on its buttons. So the
// stage hears each finger first, and once there are two it keeps their moves and does the zooming
// itself.
var pointers = Pointers.new()
var is_pinching = false

// Zoomable has to hear both fingers land, or neither. It would take one alone for a tap.
var was_first_let_through = false

pub view Stage(children: view()) {
  <div
    class="map-stage"
    class.pinching={@is_pinching}
    style.--zoom={@shown.scale}
    on.mount={follow_fingers(element)}
    on.pointerdown={@was_first_let_through = true}
  >
    <Zoomable label="Field map" zoom={edit @shown} most={most_zoom} fills wheel_zooms>
      children()
    </Zoomable>
  </div>
}

fn follow_fingers(stage: Element) {
  stage.on_pointerdown(event => press(stage, event), capture: true)
  stage.on_pointermove(event => move(stage, event), capture: true)
  stage.on_pointerup(event => lift(stage, event), capture: true)
  stage.on_pointercancel(event => lift(stage, event), capture: true)
}

fn press(stage: Element, event: browser.PointerEvent) {
  finger = finger_on(stage, event) else return
  if not fingers.is_second(event) {
    @pointers = Pointers.new()
    @was_first_let_through = false
  }

  @pointers.press(finger)
  @is_pinching = @pointers.count() > 1
  if @is_pinching and not @was_first_let_through {
    event.stop_propagation()
    stage.set_pointer_capture(finger.id)
  }
}

fn move(stage: Element, event: browser.PointerEvent) {
  finger = finger_on(stage, event) else return
  motion = @pointers.move(finger)
  if not @is_pinching { return }
  event.stop_propagation()

  // Before it's zoomed, the map is as large as will fit.
  fit = min(finger.width / F64(map_width), finger.height / F64(map_height))
  across = Extent.new(finger.width, fit * F64(map_width))
  down = Extent.new(finger.height, fit * F64(map_height))
  @shown.follow(motion else return, across, down, most_zoom)
}

fn lift(stage: Element, event: browser.PointerEvent) {
  if finger_on(stage, event) is some(finger) { @pointers.cancel(finger) }
  if @pointers.count() == 0 { @is_pinching = false }
}

// The event as a handler on the stage would get it, or none if it isn't a finger's.
fn finger_on(stage: Element, event: browser.PointerEvent) -> PointerEvent? {
  if event.pointer_type != "touch" { return none }
  box = stage.get_bounding_client_rect()
  PointerEvent {
    id: event.pointer_id,
    touch: true,
    x: event.client_x - box.left,
    y: event.client_y - box.top,
    client_x: event.client_x,
    client_y: event.client_y,
    width: box.width,
    height: box.height,
  }
}
