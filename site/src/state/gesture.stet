// The edit that's under way, which is a drag or a slider that's held. The page shows its draft in
// place of the saved plan, until `editor.commit` saves that as one step or it's given up:
//
// - `cancel` is for when she changes her mind, or something else changes the plan.
// - `take_back_drag` and `take_back_slide` are for a touch that comes to nothing. They leave things
//   as they were before it, and fingers.stet says when that happens.
import ../rules/geometry { Point }
import ../rules/parts { Part }
import ../rules/plan { Plan }
import ../rules/spray { Side }
import ../rules/track_edits { Grip }
import ../rules/waypoint_moves { Moves }
import ./selection
import ./tools { Tool }

// A change that isn't saved yet. A waypoint's has all of its moves so far, for the next to follow.
pub type Draft = plan(Plan) | waypoint(Moves)

pub type Held = part(Part, Grip) | new_burst(Side, anchor: Int) | tap(Point, reach: F64)

// Each move is worked out from `base`, the plan as it was when the drag began.
pub data Drag { held: Held, base: Plan, tool: Tool, pointer: Int, start_x: F64, start_y: F64 }

pub var draft: Draft? = none

// Only one thing is dragged at a time.
pub var drag: Drag? = none

pub live is_dragging = @drag is not none

pub fn preview(take changed: Draft) { @draft = changed }

pub fn hold(take begun: Drag) {
  preview(:plan(begun.base))
  selection.select(if begun.held is :part(part, _) { some(part) } else { none })
  @drag = begun
}

// What's selected may have been only in the draft, so that goes too.
pub fn cancel() {
  @drag = none
  @draft = none
  selection.select(none)
}

// A press that starts a strip has put its tool down, so that's taken up again.
pub fn take_back_drag() {
  tool = @drag?.tool else return
  cancel()
  tools.take_up(tool)
}

// A slider adds no part to the plan, so what's selected can stay.
pub fn take_back_slide() { @draft = none }
