// A run is one waypoint's moves in a row. It lasts until anything else changes the saved plan.
import widgets/toasts
import ../rules/plan { Plan }
import ../rules/waypoint_moves { Moves }
import ./gesture
import ./saved

data SavedRun { moves: Moves, revision: Int }

var latest: SavedRun? = none

live saved_moves = if @latest?.revision == saved.revision { @latest?.moves } else { none }
live dragged_moves = if gesture.draft is some(:waypoint(moves)) { some(moves) } else { none }

// The moves that another move of this waypoint, in this plan, would follow.
pub fn moves_in(shown: Plan, waypoint: Int) -> Moves {
  for kept in [@dragged_moves, @saved_moves] {
    if kept is some(moves) and moves.waypoint == waypoint and moves.plan == shown { return moves }
  }

  Moves(shown, waypoint)
}

// Saves the plan that the moves end with. If that changes nothing, the run before them goes on.
pub fn save(take moves: Moves) {
  (before, dropped) = (saved.revision, moves.dropped_since(@saved_moves))
  saved.change(moves.plan)
  if saved.revision == before { return }
  @latest = SavedRun { moves, revision: saved.revision }
  if dropped > 0 { warn_of_dropped(dropped) }
}

fn warn_of_dropped(bursts: Int) {
  toasts.show(
    "{bursts.with_noun("burst was", "bursts were")} dropped, for lack of room on the path. "
      + "Undo, or move the waypoint away before you change anything else.",
    kind: :warning,
  )
}
