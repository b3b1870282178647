// The plan that's saved in the browser, and the steps of Undo that led to it. Whatever changes it
// cancels the gesture that's under way, since that was worked out from the plan before.
import storage
import extra/undo
import ../rules/examples { Example }
import ../rules/plan { Plan }
import ./gesture

pub const plan_key = "plan"

live store = storage.slot(plan_key, Example.creek.plan(), on.outside_change: start_afresh())

var history = undo.History<Plan>.new(max_steps: 200)
var is_amending = false

// This goes up at each change, even one by Undo or in another tab. So whatever lasts only until the
// next change can note its revision, and doesn't have to be told.
pub var revision = 0

pub live plan = @store.value
pub live can_undo = @history.can_undo()
pub live can_redo = @history.can_redo()

pub fn change(take changed: Plan) {
  gesture.cancel()
  if changed == @plan { return }
  if not @is_amending { @history.record(@plan) }
  keep(changed)
}

// What `act` changes joins the last step of Undo, and isn't a step of its own.
pub fn amend(act: fn()) {
  @is_amending = true
  act()
  @is_amending = false
}

pub fn undo() {
  gesture.cancel()
  var earlier = copy @plan
  if @history.undo(edit earlier) { keep(earlier) }
}

pub fn redo() {
  gesture.cancel()
  var later = copy @plan
  if @history.redo(edit later) { keep(later) }
}

fn keep(take changed: Plan) {
  @store.set(changed)
  @revision += 1
}

// Another tab has changed the plan, and Undo here mustn't erase its work.
fn start_afresh() {
  gesture.cancel()
  @history.clear()
  @revision += 1
}
