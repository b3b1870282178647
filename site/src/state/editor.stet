// The plan that's on the page, which is saved in the browser at each change.
import storage
import extra/undo
import widgets/toasts
import ../rules/examples { Example }
import ../rules/parts { Part }
import ../rules/plan { Plan }
import ../rules/waypoint_moves { Moves }
import ./drag

pub const plan_key = "plan"

live store = storage.slot(plan_key, Example.creek.plan(), on.outside_change: start_afresh())

// The moves of one waypoint that led to the saved plan, until anything else changes that.
var latest_moves: Moves? = none

data Draft { plan: Plan, moves: Moves? }

// While something is being dragged, the page shows this. It's saved, as one step, at the end.
var draft: Draft? = none
var history = undo.History<Plan>.new(max_steps: 200)

// A held key's changes share one step of Undo, for as long as nothing else comes between them.
var is_key_acting = false
var is_last_step_held = false

// Whatever might renumber the parts of the plan clears this.
pub var selected: Part? = none

pub live saved = @store.value
pub live plan = @draft?.plan else @saved
pub live can_undo = @history.can_undo()
pub live can_redo = @history.can_redo()

pub fn select(part: Part?) { @selected = part }

// The moves that another move of this waypoint, in this plan, would follow.
pub fn moves_in(shown: Plan, waypoint: Int) -> Moves {
  for kept in [@draft?.moves, @latest_moves] {
    if kept is some(moves) and moves.waypoint == waypoint and moves.plan == shown { return moves }
  }

  Moves(shown, waypoint)
}

pub fn preview(take changed: Plan, take moves: Moves? = none) {
  @draft = Draft { plan: changed, moves }
}

pub fn end_preview() { @draft = none }

// Ends any drag, and goes back to the saved plan.
pub fn cancel() {
  drag.forget()
  @draft = none
  @selected = none
}

pub fn commit() {
  drag.forget()
  if @draft is some(draft) { adjust(draft.plan, @selected, moves: draft.moves) }
}

pub fn change(take changed: Plan) { adjust(changed, none) }

// Makes a change, after which `part` is selected. If it's a waypoint's move, `moves` ends with it.
pub fn adjust(take changed: Plan, take part: Part?, take moves: Moves? = none) {
  cancel()
  @selected = part
  if changed == @saved { return }
  if not (@is_key_acting and @is_last_step_held) { @history.record(@saved) }
  @is_last_step_held = @is_key_acting
  warn_of_dropped(moves?.dropped_since(@latest_moves) else 0)
  save(changed, moves)
}

fn save(take changed: Plan, take moves: Moves?) {
  @store.set(changed)
  @latest_moves = moves
}

fn warn_of_dropped(bursts: Int) {
  if bursts == 0 { return }
  toasts.show(
    "{bursts.with_noun("burst was", "bursts were")} dropped, for lack of room on the path. "
      + "Undo, or move the waypoint away before you change anything else.",
    kind: :warning,
  )
}

// Does what a key asks for. A repeat adds to the step that its press began.
pub fn by_key(is_repeat: Bool, act: fn()) {
  if not is_repeat { @is_last_step_held = false }
  @is_key_acting = true
  act()
  @is_key_acting = false
}

pub fn remove_selected() {
  if @selected is some(part) and part.removed_from(@plan) is some(changed) { change(changed) }
}

pub fn undo() {
  cancel()
  @is_last_step_held = false
  var earlier = copy @saved
  if @history.undo(edit earlier) { save(earlier, none) }
}

pub fn redo() {
  cancel()
  var later = copy @saved
  if @history.redo(edit later) { save(later, none) }
}

// Another tab has changed the plan, and Undo here mustn't erase its work.
fn start_afresh() {
  cancel()
  @is_last_step_held = false
  @latest_moves = none
  @history.clear()
}
