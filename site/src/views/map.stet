// The field from above.
import extra/zoomable { Zoomable }
import ../rules/geometry { map_height, map_width }
import ../state/editor
import ../state/playback
import ./paint { Paint }
import ./scenery { Drone, Grid, StripShape, points_text }

pub view FieldMap() {
  <section class="map dark" aria-label="Map">
    <div class="map-stage">
      <Zoomable label="Field map" most={6.0} fills wheel_zooms>
        <div class="map-layers">
          <Paint/>
          <svg id="map" viewBox="0 0 {map_width} {map_height}">
            <Grid/>
            <polygon class="outline" points={points_text(editor.plan.outline)}/>
            for i, strip in editor.plan.strips key i { <StripShape strip={strip}/> }
            <polyline class="route" points={points_text(editor.plan.route)}/>
            <Drone run={playback.now}/>
          </svg>
        </div>
      </Zoomable>
    </div>
  </section>
}
