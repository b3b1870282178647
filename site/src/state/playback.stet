// The playhead, and the part of the flight that the timeline shows.
import ../rules/axis { Axis, fitted_window, narrowest_window }
import ../rules/coverage { coverage_of }
import ../rules/flight { fly }
import ../rules/ledger { Ledger }
import ../rules/route { marks_of }
import ../rules/spans { Span }
import ../rules/valve { tick_ms }
import ./editor
import ./results
import ./saved

// With no playhead, the page shows the end of the flight, however long that becomes.
var playhead: Int? = none
var zoomed_to: Span? = none
pub var is_playing = false
pub var rate = 4

live flight = results.mission.flight
live hover = results.mission.lag.closing

live held_flight = if editor.plan.route == saved.plan.route
    and editor.plan.speed != saved.plan.speed {
  some(fly(saved.plan.route, saved.plan.speed, @hover))
} else {
  none
}

pub live ticks = @flight.ticks()
pub live tick = min(@playhead else @ticks, @ticks)
pub live now = results.replay.at(@tick)
pub live ledger = Ledger(@now)
pub live coverage = coverage_of(@now)

live axis_ticks = @held_flight?.ticks() else @ticks

pub live window = match @zoomed_to {
  some(span) => fitted_window(span.from, span.to - span.from, @axis_ticks)
  none => fitted_window(0, @axis_ticks, @axis_ticks)
}

pub live axis = Axis { flight: @flight, held: @held_flight, window: @window }
live window_width = @window.to - @window.from

pub fn set_rate(times_real_time: Int) { @rate = times_real_time }

pub fn toggle_play() {
  if not @is_playing and @tick == @ticks { move_playhead(0) }
  @is_playing = not @is_playing and @ticks > 0
}

pub fn seek(wanted: Int) {
  @is_playing = false
  move_playhead(wanted)
}

// All that `seek` changes.
pub type Place { playhead: Int?, zoomed_to: Span?, is_playing: Bool }

pub live place = Place { playhead: @playhead, zoomed_to: @zoomed_to, is_playing: @is_playing }

pub fn go_back_to(earlier: Place) {
  @playhead = earlier.playhead
  @zoomed_to = earlier.zoomed_to
  @is_playing = earlier.is_playing
}

// Shows the whole of a new plan's result.
pub fn reset() {
  @zoomed_to = none
  seek(Int.max_value())
}

fn move_playhead(wanted: Int) {
  @playhead = if wanted >= @ticks { none } else { max(wanted, 0) }
  bring_into_view(@tick)
}

pub fn bring_into_view(wanted: Int) {
  if not (@window.from <= wanted <= @window.to) {
    show_ticks(wanted - @window_width / 5, @window_width)
  }
}

live waypoint_ticks = marks_of(editor.plan.route).map(mark => @flight.tick_at(mark))

pub fn seek_next_waypoint() {
  seek(@waypoint_ticks.first_where(it => it > @tick) else @ticks)
}

pub fn seek_last_waypoint() { seek(@waypoint_ticks.last_where(it => it < @tick) else 0) }

pub fn show_ticks(from: Int, width: Int) {
  @zoomed_to = if width >= @ticks { none } else { fitted_window(from, width, @ticks) }
}

// The tick at `anchor` stays where it is on the screen.
pub fn zoom(scale: F64, anchor: Int) {
  width = max((F64(@window_width) / scale).round().to_int_clamped(0, @ticks), narrowest_window)
  pivot = anchor.clamp(@window.from, @window.to)
  show_ticks(pivot - (pivot - @window.from) * width / @window_width, width)
}

task play {
  run while @is_playing

  var last_frame = await Window.next_frame(), owed_ms = 0.0
  while @tick < @ticks {
    frame = await Window.next_frame()

    // A hidden tab gets no frames, so a long gap counts as a short one.
    owed_ms += min(frame - last_frame, 250.0) * F64(@rate)
    last_frame = frame
    steps = (owed_ms / F64(tick_ms)).to_int_clamped(0)
    owed_ms -= F64(steps * tick_ms)
    move_playhead(@tick + steps)
  }

  @is_playing = false
}
