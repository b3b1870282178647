// The control of every slider on the page. The browser moves one as soon as a finger lands on it,
// and never moves it back if that turns out to be a scroll or a pinch, or is interrupted.
import browser
import ../state/fingers

// `on.grab` hears a finger land. If its touch comes to nothing, `on.drop` gets the value from
// before it, and has to take back what `on.slide` did. Otherwise a slide ends with `on.finish`.
pub view RangeInput(at: Int, on.grab, on.slide: Int, on.finish, on.drop: Int, ...input) {
  var before_touch: Int? = none

  // A dropped touch would go on moving its field, so each one gets the field replaced.
  var drops = 0

  fn grab() {
    if @before_touch is not none { return }
    @before_touch = at
    on.grab()
  }

  fn drop() {
    before = @before_touch.take() else return
    @drops += 1
    on.drop(before)
  }

  // There's no change event for a slide that ends on the step where it began.
  <input
    type="range"
    key={@drops}
    value={at}
    on.mount={document.on_touchstart(
      touch => if fingers.is_second_touch(touch) { drop() },
      passive: true,
    )}
    on.touchstart={grab()}
    on.pointerdown={if event.touch or event.pen { grab() }}
    on.pointercancel={drop()}
    on.pointerup={
      @before_touch = none
      on.finish()
    }
    on.input={on.slide(value)}
    on.change={on.finish()}
    ...
  />
}
