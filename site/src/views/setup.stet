// The sliders for the wind, the valves and the drone.
import ../rules/settings { Setting }
import ../rules/spray { Wind }
import ../state/editor
import ../state/gesture
import ../state/held_keys
import ../state/saved
import ./range_input { RangeInput }

pub view Setup() {
  <aside class="panel setup" aria-label="Setup">
    <section>
      <h2>"Wind"</h2>
      <div class="wind">
        <WindRose wind={editor.plan.wind}/>
        <div class="sliders"><Slider setting={:wind_speed}/><Slider setting={:wind_from}/></div>
      </div>
    </section>
    <section>
      <h2>"Valves"</h2>
      <div class="sliders">
        for setting in [Setting.opening, :closing, :shortest_pause] { <Slider setting={setting}/> }
      </div>
    </section>
    <section>
      <h2>"Drone and job"</h2>
      <div class="sliders">
        for setting in [Setting.swath, :height, :cruise, :tank, :target] {
          <Slider setting={setting}/>
        }
      </div>
    </section>
  </aside>
}

pub view Slider(setting: Setting) {
  // The browser moves the slider, and its change doesn't say whether a key did that.
  var held_key: KeyEvent? = none

  fn commit() {
    key = @held_key else return editor.commit()
    held_keys.by_key(key.repeat, () => editor.commit())
  }

  <label class="slider">
    <span>{setting.label}</span>
    <span class="reading">{setting.text_in(editor.plan)}</span>
    <RangeInput
      aria-label={setting.label}
      aria-valuetext={setting.text_in(editor.plan)}
      min={setting.least}
      max={setting.most}
      step={setting.step}
      at={setting.value_in(editor.plan)}
      on.slide={preview(setting, value)}
      on.finish={commit()}
      on.drop={gesture.take_back_slide()}
      on.keydown={@held_key = event}
      on.keyup={@held_key = none}
      on.pointerdown={@held_key = none}
    />
  </label>
}

fn preview(setting: Setting, value: Int) {
  // The keys can move a slider during a drag, whose part may not be in the saved plan yet.
  if gesture.is_dragging { gesture.cancel() }
  gesture.preview(:plan(setting.applied(saved.plan, value)))
}

// The arrow points the way that the wind blows, with north at the top as on the map.
view WindRose(wind: Wind) {
  live reach = 12 + wind.speed / 60

  <svg class="rose" viewBox="-34 -40 68 74" aria-hidden="true">
    <circle r="29"/>
    <text y="-32">"N"</text>
    if wind.speed > 0 {
      <path transform="rotate({wind.from})" d="M 0 {-@reach} V {@reach} m -7 -8 l 7 8 l 7 -8"/>
    }
  </svg>
}
