// Fields for the exact numbers of whatever is selected.
import icons
import ../rules/amount { Amount }
import ../rules/curve { Gauge }
import ../rules/parts { Part }
import ../rules/spray { Side }
import ../state/editor
import ../state/map_actions { add_midpoint, set_strip_width, shift }
import ../state/selection
import ../state/track_actions { set_key, shift_burst }
import ./buttons { IconButton }
import ./handle { focus_handle }

pub view Inspector(part: Part) {
  <div class="inspector" key={part.label()} on.keydown.escape={focus_handle(part)}>
    <strong>{part.label()}</strong>
    match part {
      :key(gauge, i) => <KeyFields gauge={gauge} i={i}/>
      :burst(side, i) => <BurstFields side={side} i={i}/>
      :corner(_) | :waypoint(_) => <PointFields part={part}/>
      :strip(i) => <StripFields i={i}/>
    }
    <IconButton
      icon={icons.trash_2}
      label="Delete"
      disabled={part.removed_from(editor.plan) is none}
      on.click={editor.remove_selected()}
    />
  </div>
}

view KeyFields(gauge: Gauge, i: Int) {
  key = editor.plan.keys(gauge).get(i) else return

  <Number
    label={gauge.label}
    unit={gauge.unit}
    hundredths={key.value}
    on.enter={set_key(gauge, i, key.at, value)}
  />
  <Number
    label="At"
    unit="m along the path"
    hundredths={key.at}
    on.enter={set_key(gauge, i, value, key.value)}
  />
}

view BurstFields(side: Side, i: Int) {
  burst = editor.plan.bursts(side).get(i) else return

  <Number
    label="From"
    unit="m"
    hundredths={burst.from}
    on.enter={shift_burst(side, i, :start, value - burst.from)}
  />
  <Number
    label="To"
    unit="m along the path"
    hundredths={burst.to}
    on.enter={shift_burst(side, i, :end, value - burst.to)}
  />
}

view PointFields(part: Part) {
  at = part.point_in(editor.plan) else return

  <Number label="East" unit="m" hundredths={at.x} on.enter={shift(part, :whole, value - at.x, 0)}/>
  <Number label="South" unit="m" hundredths={at.y} on.enter={shift(part, :whole, 0, value - at.y)}/>
  if part.midpoints_beside(editor.plan).last() is some(midpoint) {
    <IconButton
      icon={icons.plus}
      label="Add a point"
      on.click={
        add_midpoint(midpoint)
        if selection.part is some(added) { focus_handle(added) }
      }
    />
  }
}

view StripFields(i: Int) {
  strip = editor.plan.strips.get(i) else return

  <Number label="Width" unit="m" hundredths={strip.width} on.enter={set_strip_width(i, value)}/>
}

// No number in a plan is anywhere near this large, and nothing that's added to it overflows.
const largest_entry = 1_000_000_000

view Number(label: Str, unit: Str, hundredths: Int, on.enter: Int) {
  <label class="number-field">
    {label}
    <input
      inputmode="decimal"
      aria-label={label}
      value={Amount.units(hundredths)}
      on.change={on.enter(value.units.clamp(-largest_entry, largest_entry))}
    />
    <span class="muted">{unit}</span>
  </label>
}
