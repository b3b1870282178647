// The plan that's on the page, and the edits that leave a part of it selected.
import ../rules/parts { Part }
import ./gesture { Draft }
import ./saved
import ./selection
import ./waypoint_runs

pub live plan = match gesture.draft {
  some(:plan(changed)) => changed
  some(:waypoint(moves)) => moves.plan
  none => saved.plan
}

// Makes a change, after which `part` is selected.
pub fn apply(take draft: Draft, take part: Part?) {
  match take draft {
    :plan(changed) => saved.change(changed)
    :waypoint(moves) => waypoint_runs.save(moves)
  }

  selection.select(part)
}

// Ends the gesture that's under way, and saves its draft as one step.
pub fn commit() { apply(gesture.draft else :plan(saved.plan), selection.part) }

pub fn remove_selected() {
  if selection.part is some(part) and part.removed_from(@plan) is some(changed) {
    saved.change(changed)
  }
}
