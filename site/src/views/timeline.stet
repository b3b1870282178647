// The timeline: its ruler and its tracks.
import icons
import extra/gestures
import ../rules/amount { Amount }
import ../rules/curve { Gauge, value_at }
import ../rules/spray { Side }
import ../rules/traces { dose_below }
import ../state/editor
import ../state/playback
import ../state/results
import ../state/selection
import ../state/track_actions { add_burst_at_playhead, add_key_at_playhead, burst_at_playhead }
import ./buttons { IconButton }
import ./inspector { Inspector }
import ./lanes { CurveLane, DoseLane, NozzleLane }
import ./range_input { RangeInput }
import ./refills { TimelineFlags }
import ./toolbar { Toolbar }
import ./words { clock, whole_seconds }

pub view Timeline() {
  <section class="timeline" aria-label="Timeline">
    <Toolbar/>
    if playback.ticks == 0 {
      <p class="no-flight muted">
        "There's no flight yet. Draw a path on the map, and its tracks appear here."
      </p>
    } else {
      <div class="tracks">
        <Names/>
        <div class="lanes" on.wheel={follow_wheel(event)}>
          <Ruler/>
          for gauge in Gauge.all { <CurveLane gauge={gauge}/> }
          for side in Side.all { <NozzleLane side={side}/> }
          <DoseLane/>
          <TimelineFlags/>
          <div class="playhead" style.left="{playback.axis.place_of_tick(playback.tick)}%"></div>
        </div>
      </div>
      <footer>
        if selection.part is some(part) and not part.is_on_map() {
          <Inspector part={part}/>
        } else {
          <p class="muted">
            "Drag keys and bursts. Click a graph to add a key, or drag in a gap to add a burst."
          </p>
        }
        <Legend/>
      </footer>
    }
  </section>
}

// Beside each track is its name, and what it reads at the playhead.
view Names() {
  pose = results.mission.flight.pose_at(playback.tick) else return

  <div class="names">
    <div class="ruler-name">"Time"</div>
    for gauge in Gauge.all {
      <div class="name curve">
        {gauge.label}
        <small>"{Amount.units(value_at(editor.plan.keys(gauge), pose.along))} {gauge.unit}"</small>
        <IconButton
          icon={icons.plus}
          label="Add a {gauge.name} key at the playhead"
          on.click={add_key_at_playhead(gauge)}
        />
      </div>
    }
    for side in Side.all {
      <div class="name nozzle">
        "{side.label} nozzle"
        <small>
          if results.replay.end.has_sprayed(side, playback.tick) { "on" } else { "off" }
        </small>
        <IconButton
          icon={icons.plus}
          label="Add a {side.name} burst at the playhead"
          disabled={burst_at_playhead(side) is none}
          on.click={add_burst_at_playhead(side)}
        />
      </div>
    }
    <div
      class="name dose"
      tabindex="0"
      data-tip="The dose that the whole flight leaves on the ground below the nozzles"
    >
      "Final dose"
      <small>"{dose_below(results.replay.end, pose).to_fixed(0)} L/ha"</small>
    </div>
  </div>
}

view Legend() {
  <ul class="legend">
    <li><i class="drawn"></i>"Drawn"</li>
    <li><i class="signal"></i>"Signal to the valve"</li>
    <li><i class="spray"></i>"Spray"</li>
    <li><i class="hit"></i>"Reaches a buffer"</li>
  </ul>
}

// A pinch, or the wheel with Ctrl held, zooms. Scrolling sideways pans.
fn follow_wheel(event: PointerEvent) {
  motion = gestures.wheel(event)
  if motion.scale != 1.0 {
    playback.zoom(motion.scale, playback.axis.tick_under(100.0 * event.x / event.width))
  } else if motion.dx.abs() > motion.dy.abs() {
    from = playback.axis.tick_under(-100.0 * motion.dx / event.width)
    playback.show_ticks(from, playback.window.to - playback.window.from)
  } else {
    return
  }

  event.prevent_default()
}

// An invisible slider lies over the ruler, which gives the playhead its dragging and its keys.
view Ruler() {
  var before_touch = playback.place

  <div class="ruler">
    for tick in playback.axis.ruler_ticks() {
      <span class="mark" style.left="{playback.axis.place_of_tick(tick)}%">
        {whole_seconds(tick)}
      </span>
    }
    <RangeInput
      aria-label="Playhead"
      aria-valuetext={clock(playback.tick)}
      min={playback.window.from}
      max={playback.window.to}
      at={playback.tick}
      on.grab={@before_touch = playback.place}
      on.slide={playback.seek(value)}
      on.drop={playback.go_back_to(@before_touch)}
    />
  </div>
}
