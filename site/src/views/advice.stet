// One line on what's most worth doing next.
import icons { Icon }
import ../rules/autofill { matched_flow }
import ../rules/coverage { coverage_of }
import ../state/commands
import ../state/editor
import ../state/results
import ./words { percent }

// Less of the field than this being heavy isn't worth mentioning.
const tolerated_heavy_percent = 2

pub view Advice() {
  <p class="advice">
    match results.verdict {
      :wet(_) => <BufferWarning words="Spray is landing in a buffer."/>
      :crossed => <BufferWarning words="Spray crosses a buffer."/>
      :at_risk => <BufferWarning words="A buffer is at risk within the margins."/>
      :no_buffers | :dry => <DoseAdvice/>
    }
  </p>
}

view DoseAdvice() {
  live coverage = coverage_of(results.replay.end)
  live is_heavy = @coverage.cells(:heavy) * 100 > @coverage.field_cells() * tolerated_heavy_percent

  if results.replay.end.tick == 0 or @coverage.field_cells() == 0 {
    <span>"Draw a field and a path, and see what dose the drone leaves."</span>
  } else if @is_heavy and editor.plan.flow != matched_flow(editor.plan) {
    <Icon class="warning" name={icons.lightbulb}/>
    <span>
      "{percent(@coverage.cells(:heavy), @coverage.field_cells())} of the field gets too much."
    </span>
    <button class="link" on.click={commands.match_flow()}>"Let the flow follow the speed"</button>
  } else {
    <span>
      "{percent(@coverage.cells(:on_target), @coverage.field_cells())} of the field ends up on target."
    </span>
  }
}

view BufferWarning(words: Str) {
  <Icon class="danger" name={icons.triangle_alert}/>
  <span>{words}</span>
  <button class="link" on.click={results.choose_timing(:suggested)}>
    "Use the suggested times"
  </button>
}
