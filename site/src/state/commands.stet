// What the buttons and the keyboard's shortcuts can do.
import widgets/shortcuts { Command }
import widgets/toasts
import ../rules/autofill { fitted_bursts, is_pump_too_small, matched_flow, slowed_for_turns }
import ../rules/plan { Plan }
import ./editor
import ./gesture
import ./playback
import ./results
import ./saved
import ./sketch
import ./tools { Tool }

pub type Action =
  | play
  | previous_waypoint
  | next_waypoint
  | swap_timing
  | tool(Tool)
  | finish
  | delete
  | cancel
  | undo
  | redo

pub const all: List<Command<Action>> = [
  Command { id: :play, label: "Play or pause", keys: "space" },
  Command { id: :previous_waypoint, label: "Previous waypoint", keys: "," },
  Command { id: :next_waypoint, label: "Next waypoint", keys: "." },
  Command { id: :swap_timing, label: "Swap drawn and suggested times", keys: "s" },
  Command { id: :tool(:field), label: "Draw a field", keys: "f" },
  Command { id: :tool(:path), label: "Draw a path", keys: "p" },
  Command { id: :tool(:buffer), label: "Draw a buffer", keys: "b" },
  Command { id: :finish, label: "Finish drawing", keys: "enter" },
  Command { id: :cancel, label: "Cancel a drag or a drawing", keys: "escape" },
  Command { id: :delete, label: "Delete", keys: "delete" },
  Command { id: :delete, label: "Delete", keys: "backspace" },
  Command { id: :undo, label: "Undo", keys: "mod+z" },
  Command { id: :redo, label: "Redo", keys: "mod+shift+z" },
]

// Enter is only a shortcut while there's a drawing to finish.
pub live available = all.filter(command => command.id != :finish or sketch.can_finish)

live is_sketching = not sketch.points.is_empty()
pub live can_undo = @is_sketching or saved.can_undo

pub fn run(action: Action) {
  match action {
    :play => playback.toggle_play()
    :previous_waypoint => playback.seek_last_waypoint()
    :next_waypoint => playback.seek_next_waypoint()
    :swap_timing =>
      results.choose_timing(if results.timing == :drawn { :suggested } else { :drawn })
    :tool(tool) => sketch.choose(tool)
    :finish => sketch.finish()
    :delete | :undo if @is_sketching => sketch.remove_last_point()
    :undo if gesture.is_dragging => gesture.cancel()
    :delete => editor.remove_selected()
    :undo => saved.undo()
    :redo => saved.redo()
    :cancel => {
      gesture.cancel()
      sketch.choose(:adjust)
    }
  }
}

pub fn slow_for_turns() {
  redraft(Plan { ..saved.plan, speed: slowed_for_turns(saved.plan) })
}

pub fn match_flow() {
  redraft(Plan { ..saved.plan, flow: matched_flow(saved.plan) })
  if is_pump_too_small(saved.plan) {
    toasts.show(
      "Full flow is too little for the target dose at this speed. Fly slower.",
      kind: :warning,
    )
  }
}

pub fn fit_nozzles() {
  plan = saved.plan
  if plan.outline.is_empty() {
    return toasts.show("Draw a field first, and the nozzles can be fitted to it.")
  }

  redraft(Plan { ..plan, left: fitted_bursts(plan, :left), right: fitted_bursts(plan, :right) })
}

// A button that changed nothing would otherwise seem to be broken.
fn redraft(take plan: Plan) {
  if plan == saved.plan { toasts.show("The tracks are like that already.") }
  saved.change(plan)
}
