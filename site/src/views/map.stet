// The field from above.
import extra/zoomable { Zoomable }
import ../rules/geometry { map_height, map_width }
import ../state/drag
import ../state/editor
import ../state/map_actions
import ../state/playback
import ./inspector { Inspector }
import ./map_handles { MapHandles }
import ./paint { Paint }
import ./scenery { Drone, Grid, points_text }

pub view FieldMap() {
  var zoom = zoomable.Zoom.new()

  <section class="map dark" aria-label="Map">
    <div class="map-stage" style.--zoom={@zoom.scale}>
      <Zoomable label="Field map" zoom={edit @zoom} most={6.0} fills wheel_zooms>
        <Layers/>
      </Zoomable>
    </div>
    <footer>
      if editor.selected is some(part) and part.is_on_map() {
        <Inspector part={part}/>
      } else {
        <p>"Drag a corner, a waypoint or a buffer to move it."</p>
      }
    </footer>
  </section>
}

view Layers() {
  <div
    id="map"
    class="map-layers"
    on.pointerdown={press(event)}
    on.pointermove={map_actions.follow(event)}
    on.pointerup={drag.finish(event)}
    on.pointercancel={drag.abandon(event)}
  >
    <Paint/>
    <svg viewBox="0 0 {map_width} {map_height}" aria-hidden="true">
      <Grid/>
      <polygon class="outline" points={points_text(editor.plan.outline)}/>
      for i, strip in editor.plan.strips key i {
        <polyline
          class="strip"
          class.selected={editor.selected == :strip(i)}
          points={points_text([strip.from, strip.to])}
          stroke-width={strip.width}
          stroke="url(#hatch)"
          on.pointerdown={drag.grab(event, :strip(i))}
        />
      }
      <polyline class="route" points={points_text(editor.plan.route)}/>
      <Drone run={playback.now}/>
    </svg>
    <MapHandles/>
  </div>
}

// A press that has grabbed nothing goes on to the frame, which pans the map.
fn press(event: PointerEvent) {
  if drag.is_active { event.stop_propagation() } else { editor.select(none) }
}
