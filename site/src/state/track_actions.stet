// What the pointer and the keys do on the timeline's tracks.
import ../rules/curve { Gauge, value_at }
import ../rules/plan { Plan }
import ../rules/spray { Side }
import ../rules/track_edits { Grip, add_burst, add_key, move_burst, move_key }
import ./drag
import ./editor
import ./gesture
import ./playback
import ./results
import ./saved
import ./selection

// An arrow key moves a key or a burst this many centimeters along the path.
const nudge = 25
const new_burst_length = 500

fn along_under(event: PointerEvent) -> Int {
  playback.axis.along_under(100.0 * event.x / event.width)
}

// The change in value for a share of the lane's height, in whole steps.
fn value_for(height: F64, gauge: Gauge) -> Int {
  (height * F64(gauge.most) / F64(gauge.step)).round().to_int_clamped(-1000, 1000) * gauge.step
}

// How much further along the path something is, once it has been dragged a share of the width.
fn distance_for(width: F64, from: Int) -> Int {
  if width == 0.0 { return 0 }
  playback.axis.along_under(playback.axis.place_of(from) + 100.0 * width) - from
}

pub fn press_curve(event: PointerEvent, gauge: Gauge) {
  value = value_for(1.0 - event.y / event.height, gauge)
  (plan, i) = add_key(saved.plan, gauge, along_under(event), value)
  drag.begin(event, :part(:key(gauge, i), :whole), plan)
}

pub fn press_nozzle(event: PointerEvent, side: Side) {
  drag.begin(event, :new_burst(side, along_under(event)), saved.plan)
}

pub fn follow(event: PointerEvent) {
  current = drag.of(event) else return
  (right, down) = drag.travel(current, event)
  match current.held {
    :part(:key(gauge, i), _) => {
      key = current.base.keys(gauge)[i]
      (at, value) = (key.at + distance_for(right, key.at), key.value + value_for(-down, gauge))
      gesture.preview(:plan(move_key(current.base, gauge, i, at, value)))
    }
    :part(:burst(side, i), grip) => {
      burst = current.base.bursts(side)[i]
      distance = distance_for(right, if grip == :end { burst.to } else { burst.from })
      gesture.preview(:plan(move_burst(current.base, side, i, grip, distance)))
    }
    :new_burst(side, anchor) => {
      added = add_burst(current.base, side, anchor, anchor + distance_for(right, anchor))
      gesture.preview(:plan(added?.0 else current.base))
      selection.select(added.map(((_, i)) => :burst(side, i)))
    }
    :part(_, _) | :tap(_, _) => {}
  }
}

pub fn set_key(gauge: Gauge, i: Int, at: Int, value: Int) {
  editor.apply(:plan(move_key(editor.plan, gauge, i, at, value)), :key(gauge, i))
}

pub fn shift_burst(side: Side, i: Int, grip: Grip, distance: Int) {
  editor.apply(:plan(move_burst(editor.plan, side, i, grip, distance)), :burst(side, i))
}

pub fn nudge_key(gauge: Gauge, i: Int, right: Int, down: Int) {
  key = editor.plan.keys(gauge)[i]
  set_key(gauge, i, key.at + right * nudge, key.value - down * gauge.step)
}

pub fn nudge_burst(side: Side, i: Int, right: Int) { shift_burst(side, i, :whole, right * nudge) }

live playhead_along = results.mission.flight.along_at(playback.tick)

pub fn add_key_at_playhead(gauge: Gauge) {
  value = value_at(saved.plan.keys(gauge), @playhead_along)
  (plan, i) = add_key(saved.plan, gauge, @playhead_along, value)
  editor.apply(:plan(plan), :key(gauge, i))
}

// There's none if the nozzle is already on there, or if the flight is over.
pub fn burst_at_playhead(side: Side) -> (Plan, Int)? {
  add_burst(saved.plan, side, @playhead_along, @playhead_along + new_burst_length)
}

pub fn add_burst_at_playhead(side: Side) {
  if burst_at_playhead(side) is some((plan, i)) { editor.apply(:plan(plan), :burst(side, i)) }
}

// Tab can give the focus to a handle that's off the side of the timeline.
pub fn show_focused(along: Int) {
  if not gesture.is_dragging {
    playback.bring_into_view(results.mission.flight.tick_at(along))
  }
}
