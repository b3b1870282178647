// What the things that can be dragged have in common, on the map and on the timeline.
import ../rules/parts { Part }
import ../state/drag
import ../state/editor

// `detail` tells apart two handles of the same part.
pub view Handle(part: Part, detail: Str = "", children: view() = view() {}, ...div) {
  <div
    role="button"
    tabindex="0"
    aria-label="{part.label()}{detail}"
    class.selected={editor.selected == part}
    on.focus={if not drag.is_active { editor.select(part) }}
    ...
  >
    children()
  </div>
}

// Calls `move` with the steps right and down that an arrow key asks for, and keeps that key from
// also scrolling the page or the map.
pub fn on_arrow(event: KeyEvent, move: fn(Int, Int)) {
  (right, down) = match event.key {
    "ArrowLeft" => (-1, 0)
    "ArrowRight" => (1, 0)
    "ArrowUp" => (0, -1)
    "ArrowDown" => (0, 1)
    else => return
  }

  event.prevent_default()
  event.stop_propagation()
  move(right, down)
}
