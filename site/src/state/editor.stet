// The plan that's on the page, which is saved in the browser at each change.
import storage
import extra/undo
import ../rules/examples { Example }
import ../rules/parts { Part }
import ../rules/plan { Plan }
import ./drag

pub const plan_key = "plan"

live store = storage.slot(plan_key, Example.creek.plan(), on.outside_change: start_afresh())

// While something is being dragged, the page shows this. It's saved, as one step, at the end.
var draft: Plan? = none
var history = undo.History<Plan>.new(max_steps: 200)

// A held key's changes share one step of Undo, for as long as nothing else comes between them.
var is_key_acting = false
var is_last_step_held = false

// Whatever might renumber the parts of the plan clears this.
pub var selected: Part? = none

pub live saved = @store.value
pub live plan = @draft else @saved
pub live can_undo = @history.can_undo()
pub live can_redo = @history.can_redo()

pub fn select(part: Part?) { @selected = part }

pub fn preview(take changed: Plan) { @draft = changed }

pub fn end_preview() { @draft = none }

// Ends any drag, and goes back to the saved plan.
pub fn cancel() {
  drag.forget()
  @draft = none
  @selected = none
}

pub fn commit() {
  drag.forget()
  if @draft is some(changed) { adjust(changed, @selected) }
}

pub fn change(take changed: Plan) { adjust(changed, none) }

// Makes a change, after which `part` is selected.
pub fn adjust(take changed: Plan, take part: Part?) {
  cancel()
  @selected = part
  if changed == @saved { return }
  if not (@is_key_acting and @is_last_step_held) { @history.record(@saved) }
  @is_last_step_held = @is_key_acting
  @store.set(changed)
}

// Does what a key asks for. A repeat adds to the step that its press began.
pub fn by_key(is_repeat: Bool, act: fn()) {
  if not is_repeat { @is_last_step_held = false }
  @is_key_acting = true
  act()
  @is_key_acting = false
}

pub fn remove_selected() {
  if @selected is some(part) and part.removed_from(@plan) is some(changed) { change(changed) }
}

pub fn undo() {
  cancel()
  @is_last_step_held = false
  var earlier = copy @saved
  if @history.undo(edit earlier) { @store.set(earlier) }
}

pub fn redo() {
  cancel()
  var later = copy @saved
  if @history.redo(edit later) { @store.set(later) }
}

// Another tab has changed the plan, and Undo here mustn't erase its work.
fn start_afresh() {
  cancel()
  @is_last_step_held = false
  @history.clear()
}
