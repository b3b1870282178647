// Calls `move` with the steps right and down that an arrow key asks for, and keeps that key from
// also scrolling the page or the map.
pub fn on_arrow(event: KeyEvent, move: fn(Int, Int)) {
  (right, down) = match event.key {
    "ArrowLeft" => (-1, 0)
    "ArrowRight" => (1, 0)
    "ArrowUp" => (0, -1)
    "ArrowDown" => (0, 1)
    else => return
  }

  event.prevent_default()
  event.stop_propagation()
  move(right, down)
}
