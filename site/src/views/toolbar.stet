// The buttons above the timeline.
import icons { Icon }
import ../rules/axis { narrowest_window }
import ../state/commands
import ../state/playback
import ./buttons { IconButton }
import ./range_input { RangeInput }
import ./words { clock }

pub view Toolbar() {
  <div class="toolbar"><Transport/><Drafts/><ZoomControls/></div>
}

view Transport() {
  live is_idle = playback.ticks == 0

  <button class="primary play" disabled={@is_idle} on.click={playback.toggle_play()}>
    if playback.is_playing {
      <Icon name={icons.pause}/>"Pause"
    } else {
      <Icon name={icons.play}/>"Play"
    }
  </button>
  <IconButton
    icon={icons.skip_back}
    label="Previous waypoint"
    disabled={@is_idle}
    on.click={playback.seek_last_waypoint()}
  />
  <IconButton
    icon={icons.skip_forward}
    label="Next waypoint"
    disabled={@is_idle}
    on.click={playback.seek_next_waypoint()}
  />
  <select aria-label="Playback speed" value={playback.rate} on.change={playback.set_rate(value)}>
    for rate in [1, 4, 16] { <option value="{rate}">"{rate}×"</option> }
  </select>
  <span class="clock"><strong>{clock(playback.tick)}</strong>" / {clock(playback.ticks)}"</span>
}

view Drafts() {
  <fieldset class="drafts" aria-label="Redraw a track" disabled={playback.ticks == 0}>
    <button
      class="small"
      data-tip="Redraw the speed track, to fly at the cruising speed and brake for each sharp turn"
      on.click={commands.slow_for_turns()}
    >
      "Slow for turns"
    </button>
    <button
      class="small"
      data-tip="Redraw the flow track, to lay the target dose at every speed"
      on.click={commands.match_flow()}
    >
      "Match flow to speed"
    </button>
    <button
      class="small"
      data-tip="Redraw both nozzle tracks, to spray wherever it lands on the field"
      on.click={commands.fit_nozzles()}
    >
      "Fit nozzles to field"
    </button>
  </fieldset>
}

view ZoomControls() {
  live width = playback.window.to - playback.window.from

  <div class="zoom">
    <IconButton
      icon={icons.zoom_out}
      label="Show more time"
      disabled={@width >= playback.ticks}
      on.click={playback.zoom(0.5, playback.tick)}
    />
    <RangeInput
      aria-label="Scroll the timeline"
      min="0"
      max={max(playback.ticks - @width, 0)}
      disabled={@width >= playback.ticks}
      at={playback.window.from}
      on.slide={playback.show_ticks(value, @width)}
      on.drop={playback.show_ticks(value, @width)}
    />
    <IconButton
      icon={icons.zoom_in}
      label="Show less time"
      disabled={@width <= narrowest_window}
      on.click={playback.zoom(2.0, playback.tick)}
    />
  </div>
}
