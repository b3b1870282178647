// How amounts are written.
import ../rules/amount { Amount }
import ../rules/coverage { cells_per_square_meter }
import ../rules/geometry { Point }
import ../rules/margins { Range }
import ../rules/valve { tick_ms, ticks_per_second }

pub fn whole_seconds(tick: Int) -> Text {
  seconds = tick / ticks_per_second
  "{seconds / 60}:{(seconds % 60).zero_pad(2)}"
}

pub fn clock(tick: Int) -> Text {
  "{whole_seconds(tick)}.{(tick * tick_ms % 1000 / 10).zero_pad(2)}"
}

pub fn meters(centimeters: Int) -> Text {
  // She switches by these figures, and rounding one could move the spray into a buffer.
  claim result.strip_suffix(" m") is some(figure)
    and Amount.read(figure) == Amount.units(centimeters)

  "{Amount.units(centimeters)} m"
}

pub fn place(point: Point) -> Text { "{meters(point.x)} east, {meters(point.y)} south" }

pub fn liters(milliliters: Int) -> Text {
  "{milliliters / 1000}.{(milliliters % 1000).zero_pad(3)} L"
}

// A trace in a buffer strip mustn't be rounded down to nothing.
pub fn trace_amount(microliters: Int) -> Text {
  if microliters == 0 { return "none" }
  if microliters < 1000 { "under 1 mL" } else { "{((microliters + 500) / 1000).with_commas()} mL" }
}

pub fn area(cells: Int) -> Text {
  "{(F64(cells) / F64(cells_per_square_meter)).to_fixed(2)} m²"
}

pub fn range_text(range: Range) -> Text {
  (shortest, longest) = (range.shortest_lag(), range.longest_lag())
  "a wind of {speeds_text(range)} from {bearings_text(range)}, "
    + "an opening lag of {lags_text(shortest.opening, longest.opening)} "
    + "and a closing lag of {lags_text(shortest.closing, longest.closing)}"
}

pub fn speeds_text(range: Range) -> Text {
  steps = range.margins.speed_steps
  (least, most) = (F64(range.speed_at(-steps)) / 100.0, F64(range.speed_at(steps)) / 100.0)
  if steps == 0 {
    "{least.to_fixed(1)} m/s"
  } else {
    "{least.to_fixed(1)} to {most.to_fixed(1)} m/s"
  }
}

// The directions go clockwise, and may pass north.
pub fn bearings_text(range: Range) -> Text {
  steps = range.margins.turn_steps
  (first, last) = (range.bearing_at(-steps), range.bearing_at(steps))
  if steps == 0 { "{first}°" } else { "{first}° round to {last}°" }
}

pub fn lags_text(least: Int, most: Int) -> Text {
  if least == most { "{least * tick_ms} ms" } else { "{least * tick_ms} to {most * tick_ms} ms" }
}

pub fn share(part: Int, whole: Int) -> F64 {
  if whole == 0 { 0.0 } else { 100.0 * F64(part) / F64(whole) }
}

pub fn percent(part: Int, whole: Int) -> Text { "{share(part, whole).to_fixed(1)}%" }

expect liters(8005) == "8.005 L" and area(7) == "1.75 m²"
expect [0, 1, 1499, 2_000_000].map(trace_amount) == ["none", "under 1 mL", "1 mL", "2,000 mL"]
expect percent(1, 3) == "33.3%" and percent(0, 0) == "0.0%"
expect clock(0) == "0:00.00" and clock(1241) == "1:02.05"

test "a place reads back to the centimeter" (point: Point) {
  expect place(point).words().list().filter_map(word => Amount.read(word)?.units)
    == [point.x, point.y]
}
