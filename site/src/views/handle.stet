// What the things that can be dragged have in common, on the map and on the timeline.
import ../rules/parts { Part }
import ../rules/track_edits { Grip }
import ../state/gesture
import ../state/held_keys
import ../state/selection

// A strip has two handles, which `grip` tells apart.
pub view Handle(part: Part, grip: Grip = :whole, children: view() = view() {}, ...div) {
  detail = if grip == :whole { "" } else { ", {grip.name}" }

  // Tab selects each handle that it passes, so it takes Enter to get to this one's fields.
  <div
    id={handle_id(part, grip)}
    role="button"
    tabindex="0"
    aria-label="{part.label()}{detail}"
    class.selected={selection.part == part}
    on.focus={if not gesture.is_dragging { selection.select(part) }}
    on.keydown.enter={Window.focus_match(".inspector input", 0)}
    ...
  >
    children()
  </div>
}

fn handle_id(part: Part, grip: Grip) -> HtmlName {
  name = part.label().replace(" ", "-")
  if grip == :end { "end-of-{name}" } else { "handle-{name}" }
}

pub fn focus_handle(part: Part, grip: Grip = :whole) { Window.focus(handle_id(part, grip)) }

// Calls `move` with the steps right and down that an arrow key asks for, which are ten with Shift.
// It keeps that key from also scrolling the page or the map.
pub fn on_arrow(event: KeyEvent, move: fn(Int, Int)) {
  (right, down) = match event.key {
    "ArrowLeft" => (-1, 0)
    "ArrowRight" => (1, 0)
    "ArrowUp" => (0, -1)
    "ArrowDown" => (0, 1)
    else => return
  }

  event.prevent_default()
  event.stop_propagation()
  steps = if event.shift { 10 } else { 1 }
  held_keys.by_key(event.repeat, () => move(right * steps, down * steps))
}
