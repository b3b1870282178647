// The bar above the map that says that a trial is on, and picks its wind and lags.
import icons { Icon }
import ../rules/margins { Range }
import ../rules/trial { Dial, Trial }
import ../state/editor
import ../state/trials
import ./range_input { RangeInput }
import ./words { bearings_text, lags_text, speeds_text }

pub view TrialButton() {
  live has_no_range = editor.plan.margins.are_zero()

  <p class="start">
    <button id="try" class="small" disabled={@has_no_range} on.click={begin()}>
      "Try other conditions"
    </button>
    if @has_no_range { <small class="muted">"Set a margin first."</small> }
  </p>
}

// Pressing the button again only goes back to the trial that's on.
fn begin() {
  if not trials.is_on { trials.begin() }
  Window.focus_match(".trial input:enabled", 0)
}

fn end() {
  trials.end()
  Window.focus("try")
}

pub view TrialBar() {
  trial = trials.current else return

  <section class="trial" aria-label="Trial">
    <header>
      <Icon class="warning" name={icons.flask_conical}/>
      <p>
        <strong class="warning">"This is a trial"</strong>
        " of the same switches in other conditions. It isn't saved."
      </p>
      <button class="small" on.click={end()}>"End the trial"</button>
    </header>
    for dial in Dial.all { <DialSlider trial={trial} dial={dial}/> }
  </section>
}

view DialSlider(trial: Trial, dial: Dial) {
  live reading = dial.setting.text_of(trial.value_of(dial))

  <label>
    <span>{dial.setting.label}</span>
    <strong>{@reading}</strong>
    <RangeInput
      aria-label="Trial {dial.setting.label.lower_ascii()}"
      aria-valuetext={@reading}
      min={dial.least(trial.range)}
      max={dial.most(trial.range)}
      disabled={dial.most(trial.range) == 0}
      at={trial.steps_of(dial)}
      on.slide={trials.turn(dial, value)}
      on.drop={trials.turn(dial, value)}
    />
    <small>{limits(dial, trial.range)}</small>
  </label>
}

fn limits(dial: Dial, range: Range) -> Text {
  match dial {
    :wind_speed => speeds_text(range)
    :wind_from => bearings_text(range)
    :opening => lags_text(range.shortest_lag().opening, range.longest_lag().opening)
    :closing => lags_text(range.shortest_lag().closing, range.longest_lag().closing)
  }
}

// This goes beside each result that's a trial's.
pub view TrialBadge(words: Str = "Trial") {
  if trials.is_on { <span class="badge warning">{words}</span> }
}
