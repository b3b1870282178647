// The tracks of the timeline. Things are placed in them by percentages.
import ../rules/axis { Axis }
import ../rules/coverage { heavy_above, light_below }
import ../rules/curve { Gauge, Key, value_at }
import ../rules/spans { Span }
import ../rules/spray { Side }
import ../rules/traces { dose_below }
import ../state/drag
import ../state/editor
import ../state/playback
import ../state/results
import ../state/track_actions
import ./handle { Handle, on_arrow }

// A line is drawn through this many places across the timeline.
const samples = 400

fn sampled_distances(axis: Axis) -> List<Int> {
  List.filled_by(samples + 1, i => axis.along_under(100.0 * F64(i) / F64(samples)))
}

// Each point has its distance along the path, and its height as a percentage.
view Graph(points: List<(Int, F64)>) {
  live line = points
    .map(((along, height)) => {
      "{playback.axis.place_of(along).to_fixed(2)},{(100.0 - height).to_fixed(1)}"
    })
    .join(" ")
  live end = playback.axis.place_of(points.last()?.0 else 0)

  <svg viewBox="0 0 100 100" preserveAspectRatio="none" aria-hidden="true">
    <polygon points="0,100 {@line} {@end},100"/>
    <polyline points={@line}/>
  </svg>
}

fn height_of(value: Int, gauge: Gauge) -> F64 { 100.0 * F64(value) / F64(gauge.most) }

pub view CurveLane(gauge: Gauge) {
  live keys: List<Key> = editor.plan.keys(gauge)
  live distances = (sampled_distances(playback.axis) + @keys.map(key => key.at)).sorted()

  <Lane
    class="curve {gauge.name}"
    id="lane-{gauge.name}"
    on.press={track_actions.press_curve(value, gauge)}
  >
    <Graph points={@distances.map(along => (along, height_of(value_at(@keys, along), gauge)))}/>
    for i, key in @keys key i {
      <Handle
        class="key"
        part={:key(gauge, i)}
        style.left="{playback.axis.place_of(key.at)}%"
        style.bottom="{height_of(key.value, gauge)}%"
        on.focus={track_actions.show_focused(key.at)}
        on.pointerdown={drag.grab(event, :key(gauge, i))}
        on.keydown={on_arrow(
          event,
          (right, down) => track_actions.nudge_key(gauge, i, right, down),
        )}
      />
    }
  </Lane>
}

// A lane follows every drag that starts in it. `on.press` hears a press that misses the handles.
view Lane(children: view(), on.press: PointerEvent, ...div) {
  <div
    class="lane editable"
    on.pointerdown={
      if drag.ends_typing(event) { return drag.end_typing() }
      if event.target_is_self { on.press(event) }
    }
    on.pointermove={track_actions.follow(event)}
    on.pointerup={drag.finish(event)}
    ...
  >
    children()
  </div>
}

pub view NozzleLane(side: Side) {
  live hits = if results.timing == :drawn { results.drawn_hits[Int(side)] } else { [] }

  <Lane class="nozzle" id="lane-{side.name}" on.press={track_actions.press_nozzle(value, side)}>
    for i, burst in editor.plan.bursts(side) key i { <Burst side={side} i={i} burst={burst}/> }
    for i, span in results.mission.commands(side) key i { <Bar class="signal" ticks={span}/> }
    for i, span in results.replay.end.sprayed(side) key i { <Bar class="spray" ticks={span}/> }
    for i, span in @hits key i { <Bar class="hit" ticks={span}/> }
  </Lane>
}

view Burst(side: Side, i: Int, burst: Span) {
  (from, to) = (playback.axis.place_of(burst.from), playback.axis.place_of(burst.to))

  // A press on an end gets there first, and then the burst as a whole can't be grabbed.
  <Handle
    class="burst"
    part={:burst(side, i)}
    style.left="{from}%"
    style.width="{to - from}%"
    on.focus={track_actions.show_focused(burst.from)}
    on.pointerdown={drag.grab(event, :burst(side, i))}
    on.keydown={on_arrow(event, (right, _) => track_actions.nudge_burst(side, i, right))}
  >
    <span class="first-end" on.pointerdown={drag.grab(event, :burst(side, i), grip: :start)}></span>
    <span class="last-end" on.pointerdown={drag.grab(event, :burst(side, i), grip: :end)}></span>
  </Handle>
}

view Bar(ticks: Span, ...div) {
  (from, to) = (playback.axis.place_of_tick(ticks.from), playback.axis.place_of_tick(ticks.to))
  <div style.left="{from}%" style.width="{to - from}%" ...></div>
}

// The lane's top is at this percentage of the target dose.
const dose_lane_top = 220

fn dose_height(along: Int) -> F64 {
  flight = results.mission.flight
  pose = flight.pose_at(flight.tick_at(along)) else return 0.0
  percent = 100.0 * dose_below(results.replay.end, pose) / F64(editor.plan.target)
  min(100.0 * percent / F64(dose_lane_top), 100.0)
}

pub view DoseLane() {
  <div class="lane dose">
    <div
      class="target-band"
      style.bottom="{100 * light_below / dose_lane_top}%"
      style.height="{100 * (heavy_above - light_below) / dose_lane_top}%"
    ></div>
    <Graph points={sampled_distances(playback.axis).map(along => (along, dose_height(along)))}/>
  </div>
}
