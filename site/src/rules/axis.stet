// How ticks, and distances along the path, are laid out across the timeline.
import ./flight { Flight }
import ./spans { Span }
import ./valve { ticks_per_second }

pub const narrowest_window = 3 * ticks_per_second

// The nearest window to the one that's asked for, in a flight of so many ticks.
pub fn fitted_window(from: Int, width: Int, ticks: Size) -> Span {
  claim 0 <= result.from < result.to <= max(ticks, 1)

  fitted_width = min(max(width, narrowest_window), max(ticks, 1))
  fitted_from = from.clamp(0, max(ticks - fitted_width, 0))
  Span { from: fitted_from, to: fitted_from + fitted_width }
}

// Dragging a speed key changes when the drone gets everywhere, which would slide the key out from
// under the pointer. So until the drag ends, things are placed by the flight in `held`.
pub data Axis { flight: Flight, held: Flight?, window: Span }

// Places are percentages of the timeline's width, and may be off either end of it.
fn Axis.percent(self, tick: Int) -> F64 {
  100.0 * F64(tick - @window.from) / F64(@window.to - @window.from)
}

pub fn Axis.place_of_tick(self, tick: Int) -> F64 {
  if @held is none { @percent(tick) } else { @place_of(@flight.along_at(tick)) }
}

pub fn Axis.place_of(self, along: Int) -> F64 {
  @percent(if @held is some(held) { held.tick_at(along) } else { @flight.tick_at(along) })
}

pub fn Axis.tick_under(self, place: F64) -> Int {
  @window.from + (place / 100.0 * F64(@window.to - @window.from)).round().to_int_clamped()
}

pub fn Axis.along_under(self, place: F64) -> Int {
  tick = @tick_under(place)
  if @held is some(held) { held.along_at(tick) } else { @flight.along_at(tick) }
}

const ruler_seconds = [1, 2, 5, 10, 20, 30, 60, 120, 300]

// The ticks to label, at a round number of seconds apart.
pub fn Axis.ruler_ticks(self) -> List<Int> {
  seconds = (@window.to - @window.from) / ticks_per_second
  step = (ruler_seconds.first_where(it => seconds / it <= 12) else 600) * ticks_per_second
  var ticks = List<Int>()
  for tick in @window.from.round_up(step)..@window.to by step { ticks.push(tick) }

  ticks
}
