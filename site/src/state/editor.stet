// The plan that's on the page, which is saved in the browser at each change.
import storage
import extra/undo
import ../rules/examples { Example }
import ../rules/plan { Plan }

live store = storage.slot("plan", Example.creek.plan(), on.outside_change: start_afresh())

// While something is being dragged, the page shows this. It's saved, as one step, at the end.
var draft: Plan? = none
var history = undo.History<Plan>.new(max_steps: 200)

pub live saved = @store.value
pub live plan = @draft else @saved
pub live can_undo = @history.can_undo()
pub live can_redo = @history.can_redo()

pub fn preview(take changed: Plan) { @draft = changed }

pub fn cancel() { @draft = none }

pub fn commit() {
  if @draft is some(changed) { change(changed) }
}

pub fn change(take changed: Plan) {
  cancel()
  if changed == @saved { return }
  @history.record(@saved)
  @store.set(changed)
}

pub fn undo() {
  cancel()
  var earlier = copy @saved
  if @history.undo(edit earlier) { @store.set(earlier) }
}

pub fn redo() {
  cancel()
  var later = copy @saved
  if @history.redo(edit later) { @store.set(later) }
}

// Another tab has changed the plan, and Undo here mustn't erase its work.
fn start_afresh() {
  cancel()
  @history.clear()
}
