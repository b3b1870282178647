// The plan that's on the page, which is saved in the browser at each change.
import storage
import extra/undo
import widgets/toasts
import ../rules/examples { Example }
import ../rules/parts { Part }
import ../rules/plan { Plan }
import ../rules/waypoint_moves { Moves }
import ./gesture { Draft }
import ./selection

pub const plan_key = "plan"

live store = storage.slot(plan_key, Example.creek.plan(), on.outside_change: start_afresh())

// The moves of one waypoint that led to the saved plan, until anything else changes that.
var latest_moves: Moves? = none

var history = undo.History<Plan>.new(max_steps: 200)

// A held key's changes share one step of Undo, for as long as nothing else comes between them.
var is_key_acting = false
var is_last_step_held = false

pub live saved = @store.value
pub live plan = gesture.draft?.plan else @saved
pub live can_undo = @history.can_undo()
pub live can_redo = @history.can_redo()

// The moves that another move of this waypoint, in this plan, would follow.
pub fn moves_in(shown: Plan, waypoint: Int) -> Moves {
  for kept in [gesture.draft?.moves, @latest_moves] {
    if kept is some(moves) and moves.waypoint == waypoint and moves.plan == shown { return moves }
  }

  Moves(shown, waypoint)
}

pub fn commit() {
  draft = gesture.draft else Draft { plan: @saved, moves: none }
  adjust(draft.plan, selection.part, moves: draft.moves)
}

pub fn change(take changed: Plan) { adjust(changed, none) }

// Makes a change, after which `part` is selected. If it's a waypoint's move, `moves` ends with it.
pub fn adjust(take changed: Plan, take part: Part?, take moves: Moves? = none) {
  gesture.cancel()
  selection.select(part)
  if changed == @saved { return }
  if not (@is_key_acting and @is_last_step_held) { @history.record(@saved) }
  @is_last_step_held = @is_key_acting
  warn_of_dropped(moves?.dropped_since(@latest_moves) else 0)
  save(changed, moves)
}

fn save(take changed: Plan, take moves: Moves?) {
  @store.set(changed)
  @latest_moves = moves
}

fn warn_of_dropped(bursts: Int) {
  if bursts == 0 { return }
  toasts.show(
    "{bursts.with_noun("burst was", "bursts were")} dropped, for lack of room on the path. "
      + "Undo, or move the waypoint away before you change anything else.",
    kind: :warning,
  )
}

// Does what a key asks for. A repeat adds to the step that its press began.
pub fn by_key(is_repeat: Bool, act: fn()) {
  if not is_repeat { @is_last_step_held = false }
  @is_key_acting = true
  act()
  @is_key_acting = false
}

pub fn remove_selected() {
  if selection.part is some(part) and part.removed_from(@plan) is some(changed) { change(changed) }
}

pub fn undo() {
  gesture.cancel()
  @is_last_step_held = false
  var earlier = copy @saved
  if @history.undo(edit earlier) { save(earlier, none) }
}

pub fn redo() {
  gesture.cancel()
  var later = copy @saved
  if @history.redo(edit later) { save(later, none) }
}

// Another tab has changed the plan, and Undo here mustn't erase its work.
fn start_afresh() {
  gesture.cancel()
  @is_last_step_held = false
  @latest_moves = none
  @history.clear()
}
