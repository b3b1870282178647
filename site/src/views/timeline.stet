// The timeline: its buttons, its ruler and its tracks.
import icons { Icon }
import extra/gestures
import ../rules/axis { narrowest_window }
import ../rules/curve { Gauge, value_at }
import ../rules/spray { Side }
import ../rules/traces { dose_below }
import ../state/commands
import ../state/editor
import ../state/playback
import ../state/results
import ../state/track_actions { add_burst_at_playhead, add_key_at_playhead, burst_at_playhead }
import ./inspector { Inspector }
import ./lanes { CurveLane, DoseLane, NozzleLane }
import ./buttons { IconButton }
import ./refills { TimelineFlags }
import ./words { clock, hundredths, whole_seconds }

pub view Timeline() {
  <section class="timeline" aria-label="Timeline">
    <div class="toolbar"><Transport/><Drafts/><ZoomControls/></div>
    if playback.ticks == 0 {
      <p class="no-flight muted">
        "There's no flight yet. Draw a path on the map, and its tracks appear here."
      </p>
    } else {
      <div class="tracks">
        <Names/>
        <div class="lanes" on.wheel={follow_wheel(event)}>
          <Ruler/>
          for gauge in Gauge.all { <CurveLane gauge={gauge}/> }
          for side in Side.all { <NozzleLane side={side}/> }
          <DoseLane/>
          <TimelineFlags/>
          <div class="playhead" style.left="{playback.axis.place_of_tick(playback.tick)}%"></div>
        </div>
      </div>
      <footer>
        if editor.selected is some(part) and not part.is_on_map() {
          <Inspector part={part}/>
        } else {
          <p class="muted">
            "Drag keys and bursts. Click a graph to add a key, or drag in a gap to add a burst."
          </p>
        }
        <Legend/>
      </footer>
    }
  </section>
}

// Beside each track is its name, and what it reads at the playhead.
view Names() {
  pose = results.mission.flight.pose_at(playback.tick) else return

  <div class="names">
    <div class="ruler-name">"Time"</div>
    for gauge in Gauge.all {
      <div class="name curve">
        {gauge.label}
        <small>"{hundredths(value_at(editor.plan.keys(gauge), pose.along))} {gauge.unit}"</small>
        <IconButton
          icon={icons.plus}
          label="Add a {gauge.name} key at the playhead"
          on.click={add_key_at_playhead(gauge)}
        />
      </div>
    }
    for side in Side.all {
      <div class="name nozzle">
        "{side.label} nozzle"
        <small>
          if results.replay.end.has_sprayed(side, playback.tick) { "on" } else { "off" }
        </small>
        <IconButton
          icon={icons.plus}
          label="Add a {side.name} burst at the playhead"
          disabled={burst_at_playhead(side) is none}
          on.click={add_burst_at_playhead(side)}
        />
      </div>
    }
    <div
      class="name dose"
      data-tip="The dose that the whole flight leaves on the ground below the nozzles"
    >
      "Final dose"
      <small>"{dose_below(results.replay.end, pose).to_fixed(0)} L/ha"</small>
    </div>
  </div>
}

view Legend() {
  <ul class="legend">
    <li><i class="drawn"></i>"Drawn"</li>
    <li><i class="signal"></i>"Signal to the valve"</li>
    <li><i class="spray"></i>"Spray"</li>
    <li><i class="hit"></i>"Reaches a buffer"</li>
  </ul>
}

view Transport() {
  live is_idle = playback.ticks == 0

  <button class="primary play" disabled={@is_idle} on.click={playback.toggle_play()}>
    if playback.is_playing {
      <Icon name={icons.pause}/>"Pause"
    } else {
      <Icon name={icons.play}/>"Play"
    }
  </button>
  <IconButton
    icon={icons.skip_back}
    label="Previous waypoint"
    disabled={@is_idle}
    on.click={playback.seek_last_waypoint()}
  />
  <IconButton
    icon={icons.skip_forward}
    label="Next waypoint"
    disabled={@is_idle}
    on.click={playback.seek_next_waypoint()}
  />
  <select aria-label="Playback speed" value={playback.rate} on.change={playback.set_rate(value)}>
    for rate in [1, 4, 16] { <option value="{rate}">"{rate}×"</option> }
  </select>
  <span class="clock"><strong>{clock(playback.tick)}</strong>" / {clock(playback.ticks)}"</span>
}

view Drafts() {
  <fieldset class="drafts" aria-label="Redraw a track" disabled={playback.ticks == 0}>
    <button
      class="small"
      data-tip="Redraw the speed track, to brake for each sharp turn"
      on.click={commands.slow_for_turns()}
    >
      "Slow for turns"
    </button>
    <button
      class="small"
      data-tip="Redraw the flow track, to lay the target dose at every speed"
      on.click={commands.match_flow()}
    >
      "Match flow to speed"
    </button>
    <button
      class="small"
      data-tip="Redraw both nozzle tracks, to spray wherever it lands on the field"
      on.click={commands.fit_nozzles()}
    >
      "Fit nozzles to field"
    </button>
  </fieldset>
}

view ZoomControls() {
  live width = playback.window.to - playback.window.from

  <div class="zoom">
    <IconButton
      icon={icons.zoom_out}
      label="Show more time"
      disabled={@width >= playback.ticks}
      on.click={playback.zoom(0.5, playback.tick)}
    />
    <input
      type="range"
      aria-label="Scroll the timeline"
      min="0"
      max={max(playback.ticks - @width, 0)}
      disabled={@width >= playback.ticks}
      value={playback.window.from}
      on.input={playback.show_ticks(value, @width)}
    />
    <IconButton
      icon={icons.zoom_in}
      label="Show less time"
      disabled={@width <= narrowest_window}
      on.click={playback.zoom(2.0, playback.tick)}
    />
  </div>
}

// A pinch, or the wheel with Ctrl held, zooms. Scrolling sideways pans.
fn follow_wheel(event: PointerEvent) {
  motion = gestures.wheel(event)
  if motion.scale != 1.0 {
    playback.zoom(motion.scale, playback.axis.tick_under(100.0 * event.x / event.width))
  } else if motion.dx.abs() > motion.dy.abs() {
    from = playback.axis.tick_under(-100.0 * motion.dx / event.width)
    playback.show_ticks(from, playback.window.to - playback.window.from)
  } else {
    return
  }

  event.prevent_default()
}

// An invisible slider lies over the ruler, which gives the playhead its dragging and its keys.
view Ruler() {
  <div class="ruler">
    for tick in playback.axis.ruler_ticks() {
      <span class="mark" style.left="{playback.axis.place_of_tick(tick)}%">
        {whole_seconds(tick)}
      </span>
    }
    <input
      type="range"
      aria-label="Playhead"
      aria-valuetext={clock(playback.tick)}
      min={playback.window.from}
      max={playback.window.to}
      value={playback.tick}
      on.input={playback.seek(value)}
    />
  </div>
}
