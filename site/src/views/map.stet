// The field from above.
import ../rules/geometry { Point, map_height, map_width }
import ../rules/land { cell_size }
import ../state/drag
import ../state/editor
import ../state/gesture
import ../state/map_actions
import ../state/playback
import ../state/selection
import ../state/sketch
import ../state/tools
import ./handle { focus_handle, on_arrow }
import ./map_handles { MapHandles, Pin }
import ./map_tools { MapBar, Tools }
import ./paint { Paint }
import ./path_marks { FlightPath }
import ./refills { MapFlags }
import ./scenery { Drone, Grid, points_text }
import ./stage { Stage }
import ./trial { TrialBar }

var pointer: Point? = none

pub view FieldMap() {
  <section class="map dark" aria-label="Map">
    <TrialBar/>
    <Tools/>
    <Stage><Layers/></Stage>
    <MapBar pointer={@pointer}/>
  </section>
}

view Layers() {
  <div
    id="map"
    class="map-layers"
    class.drawing={tools.current != :adjust}
    on.pointerdown={press(event)}
    on.pointermove={
      @pointer = sketch.point_under(event)
      map_actions.follow(event)
    }
    on.pointerleave={@pointer = none}
    on.pointerup={sketch.lift(event)}
  >
    <Paint/>
    <svg viewBox="0 0 {map_width} {map_height}" aria-hidden="true">
      <Grid/>
      <polygon class="outline" points={points_text(editor.plan.outline)}/>
      <Strips/>
      <FlightPath/>
      <Drone run={playback.now}/>
      if not sketch.points.is_empty() { <SketchLine/> }
    </svg>
    <Cursor/>
    if tools.current == :adjust { <MapFlags/><MapHandles/> }
    for i, at in sketch.points key i { <Pin at={at}><div class="sketch-point"></div></Pin> }
  </div>
}

// This is the keyboard's pointer, and only shows while it has the focus.
view Cursor() {
  var at = Point { x: map_width / 2, y: map_height / 2 }

  fn move(right: Int, down: Int) {
    @at = @at.moved(right * cell_size, down * cell_size)
    @pointer = @at
  }

  <Pin at={@at}>
    <button
      type="button"
      class="cursor"
      aria-label="Map cursor"
      on.focus={
        selection.select(none)
        @pointer = @at
      }
      on.blur={@pointer = none}
      on.keydown={on_arrow(event, (right, down) => move(right, down))}
      on.click={
        sketch.press_at(@at)
        if selection.part is some(strip) { focus_handle(strip, grip: :end) }
      }
    ></button>
  </Pin>
}

view Strips() {
  for i, strip in editor.plan.strips key i {
    <polyline
      class="strip"
      class.selected={selection.part == :strip(i)}
      points={points_text([strip.from, strip.to])}
      stroke-width={strip.width}
      stroke="url(#hatch)"
      on.pointerdown={drag.grab(event, :strip(i))}
    />
  }
}

// The line runs on to the pointer, to show where the next click would take it.
view SketchLine() {
  live points = if @pointer is some(at) {
    sketch.points + [sketch.snapped(at)]
  } else {
    sketch.points
  }

  <polyline class="sketch" class.filled={tools.current == :field} points={points_text(@points)}/>
}

// A press that neither draws nor grabs anything goes on to the frame, which pans the map.
fn press(event: PointerEvent) {
  if drag.ends_typing(event) { return drag.end_typing() }
  if tools.current != :adjust {
    sketch.press(event)
  } else if not gesture.is_dragging {
    return selection.select(none)
  }

  event.stop_propagation()
}
