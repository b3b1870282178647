// The points on the map that can be dragged.
import ../rules/geometry { Point, map_height, map_width }
import ../rules/parts { Part }
import ../rules/track_edits { Grip }
import ../state/drag
import ../state/editor
import ../state/gesture
import ../state/map_actions { grab_midpoint, nudge }
import ../state/selection
import ./handle { Handle, on_arrow }

pub view MapHandles() {
  live midpoints = if gesture.is_dragging {
    []
  } else {
    selection.part?.midpoints_beside(editor.plan) else []
  }

  for i, midpoint in @midpoints key i {
    <Pin at={midpoint.at}>
      <div
        class="midpoint"
        data-tip="Drag to add a point"
        on.pointerdown={grab_midpoint(event, midpoint)}
      ></div>
    </Pin>
  }
  for i, at in editor.plan.outline key i { <Dot class="corner" part={:corner(i)} at={at}/> }
  for i, strip in editor.plan.strips key i {
    <Dot class="strip-end" part={:strip(i)} at={strip.from} grip={:start}/>
    <Dot class="strip-end" part={:strip(i)} at={strip.to} grip={:end}/>
  }
  for i, at in editor.plan.route key i { <Dot class="waypoint" part={:waypoint(i)} at={at}/> }
}

view Dot(part: Part, at: Point, grip: Grip = :whole, ...div) {
  <Pin at={at}>
    <Handle
      class="dot"
      part={part}
      grip={grip}
      on.pointerdown={drag.grab(event, part, grip: grip)}
      on.keydown={on_arrow(event, (right, down) => nudge(part, grip, right, down))}
      ...
    />
  </Pin>
}

// Centers its children on a point, at a size that doesn't change as the map is zoomed.
pub view Pin(at: Point, children: view()) {
  <div
    class="pin"
    style.left="{100.0 * F64(at.x) / F64(map_width)}%"
    style.top="{100.0 * F64(at.y) / F64(map_height)}%"
  >
    children()
  </div>
}
