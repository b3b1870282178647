// The panel of results.
import icons { Icon }
import ../rules/coverage { Grade, coverage_of, heavy_above, light_below, missed_below }
import ../rules/run { Run }
import ../state/editor
import ../state/playback
import ../state/results { Verdict }
import ./margins { MarginSetup }
import ./refills { RefillList }
import ./switch_list { SwitchList }
import ./trial { TrialBadge }
import ./words { area, clock, liters, percent, share, trace_amount }

pub view Totals() {
  var shows_switches = false

  <aside class="panel totals" aria-label="Results">
    <section>
      <h2>"Switch times"<TrialBadge/></h2>
      <div class="timings" role="radiogroup" aria-label="Switch times">
        <TimingCard end={results.as_drawn.end} verdict={results.drawn_verdict}/>
        <TimingCard end={results.as_suggested.end} verdict={results.suggested_verdict}/>
      </div>
      <p class="explanation">
        "Suggested times switch early to make up for valve lag, and never spray a buffer. "
        <button class="link" on.click={@shows_switches = true}>"List them"</button>
      </p>
      if @shows_switches { <SwitchList on.close={@shows_switches = false}/> }
    </section>
    <MarginSetup/>
    <Liquid/>
    <FieldCoverage/>
    <RefillList/>
  </aside>
}

// Each card gives the result of the whole flight, so that the two can be compared.
view TimingCard(end: Run, verdict: Verdict) {
  live timing = end.mission.timing
  live coverage = coverage_of(end)

  <label class="timing" class.stale={end.mission.plan != editor.plan}>
    <span class="timing-name">
      <input
        type="radio"
        name="timing"
        aria-label={@timing.label}
        checked={results.timing == @timing}
        on.change={results.choose_timing(@timing)}
      />
      {@timing.label}
    </span>
    <span class="score">
      <strong>{percent(@coverage.cells(:on_target), @coverage.field_cells())}</strong>
      " on target"
    </span>
    if @timing == :suggested and results.without_margins is some(plain) {
      <span class="cost muted">
        "{percent(plain.cells(:on_target), plain.field_cells())} with no margins"
      </span>
    }
    match verdict {
      :no_buffers => <span class="verdict muted">"No buffers"</span>
      :wet(microliters) => <span class="verdict danger">
        "{trace_amount(microliters)} in buffers"
      </span>
      :crossed => <span class="verdict danger">"Spray crosses a buffer"</span>
      :at_risk => <span class="verdict warning">"At risk within the margins"</span>
      :dry => <span class="verdict success"><Icon name={icons.shield_check}/>"Buffers dry"</span>
    }
  </label>
}

view When() {
  <span class="when">
    if playback.now.is_over() { "at the end" } else { "at {clock(playback.tick)}" }
  </span>
}

view Liquid() {
  live figures = playback.ledger.figures()

  <section class="liquid">
    <h2>"Liquid"<TrialBadge/><When/></h2>
    <div class="bar" aria-hidden="true">
      <span class="on_target" style.width="{share(@figures.on_field, @figures.loaded)}%"></span>
      <span class="outside" style.width="{share(@figures.outside, @figures.loaded)}%"></span>
      <span class="tank" style.width="{share(@figures.in_tank, @figures.loaded)}%"></span>
    </div>
    <dl>
      <div>
        <dt><i class="on_target"></i>"On the field"</dt><dd>{liters(@figures.on_field)}</dd>
      </div>
      <div><dt><i class="outside"></i>"Outside it"</dt><dd>{liters(@figures.outside)}</dd></div>
      <div class="part" class.danger={playback.ledger.in_buffers > 0}>
        <dt>"of that, in buffers"</dt>
        <dd>{trace_amount(playback.ledger.in_buffers)}</dd>
      </div>
      <div><dt><i class="tank"></i>"Left in the tank"</dt><dd>{liters(@figures.in_tank)}</dd></div>
      <div class="sum">
        <dt>"Loaded ({(playback.now.refills.size + 1).with_noun("tank")})"</dt>
        <dd>{liters(@figures.loaded)}</dd>
      </div>
    </dl>
  </section>
}

view FieldCoverage() {
  live grades = Grade.all.filter(grade => grade.zone == :field)
  live field = playback.coverage.field_cells()

  <section class="coverage">
    <h2>"Coverage"<TrialBadge/><When/></h2>
    <div class="bar" aria-hidden="true">
      for grade in @grades {
        <span
          class={grade.name}
          style.width="{share(playback.coverage.cells(grade), @field)}%"
        ></span>
      }
    </div>
    <dl>
      for grade in @grades {
        cells = playback.coverage.cells(grade)
        <div>
          <dt tabindex="0" data-tip={meaning(grade)}><i class={grade.name}></i>{grade.label}</dt>
          <dd>{area(cells)}</dd>
          <dd class="percent">{percent(cells, @field)}</dd>
        </div>
      }
      <div class="sum">
        <dt>"Field, less buffers"</dt><dd>{area(@field)}</dd><dd class="percent"></dd>
      </div>
    </dl>
  </section>
}

fn meaning(grade: Grade) -> Text {
  match grade {
    :on_target => "{light_below} to {heavy_above}% of the target dose"
    :heavy => "Over {heavy_above}% of the target dose"
    :light => "{missed_below} to {light_below}% of the target dose"
    else => "Under {missed_below}% of the target dose"
  }
}
