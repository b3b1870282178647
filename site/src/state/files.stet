// Starting another plan, and keeping one in a file.
import browser
import json
import widgets/toasts
import ../rules/plan { Plan }
import ./playback
import ./saved
import ./sketch
import ./trials

// This is one step like any other, so Undo brings back the plan that it replaces.
pub fn start_from(take plan: Plan) {
  saved.change(plan)
  trials.end()
  playback.reset()
  sketch.choose(:adjust)
}

pub fn save() {
  Files.download(File([json.encode(saved.plan)], "spray-plan.json"))
}

pub action open(file: File) {
  restart if running

  text = await Files.read_text(file) else ""
  if json.try_decode<Plan>(text) is some(plan) {
    start_from(plan)
  } else {
    toasts.show("That file isn't a plan from this page, so nothing has changed.", kind: :error)
  }
}
