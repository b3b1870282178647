// The tools beside the map, and the bar below it.
import icons { Icon }
import ../rules/coverage { heavy_above, light_below, microliters_per_dose }
import ../rules/geometry { Point }
import ../rules/land { cell_at }
import ../state/editor
import ../state/playback
import ../state/selection
import ../state/sketch
import ../state/tools { Tool }
import ./inspector { Inspector }
import ./words { place }

fn icon_of(tool: Tool) -> icons.Drawing {
  match tool {
    :adjust => icons.mouse_pointer_2
    :field => icons.pentagon
    :path => icons.route
    :buffer => icons.shield
  }
}

pub view Tools() {
  <div class="tools" role="group" aria-label="Map tools">
    for tool in Tool.all {
      <button class="ghost" aria-pressed={tools.current == tool} on.click={sketch.choose(tool)}>
        <Icon name={icon_of(tool)}/>{tool.label}
      </button>
    }
    <button
      class="ghost lay-rows"
      data-tip="Replace the path with rows that cover the field"
      on.click={sketch.fill_field_with_rows()}
    >
      <Icon name={icons.rows_4}/>"Lay rows"
    </button>
  </div>
}

pub view MapBar(pointer: Point?) {
  <footer>
    if tools.current != :adjust {
      <SketchControls pointer={pointer}/>
    } else if selection.part is some(part) and part.is_on_map() {
      <Inspector part={part}/>
    } else if pointer is some(at) {
      <Probe at={at}/>
    } else {
      <p class="hint">{next_step()}</p>
    }
    <DoseScale/>
  </footer>
}

fn next_step() -> Text {
  if editor.plan.outline.is_empty() { return "Choose Field, and click its corners." }
  if editor.plan.route.is_empty() { return "Now choose Lay rows, or draw a Path of your own." }
  Tool.adjust.hint
}

view SketchControls(pointer: Point?) {
  <p class="hint">{tools.current.hint}</p>
  if tools.current != :buffer {
    <button class="primary small" disabled={not sketch.can_finish} on.click={sketch.finish()}>
      "Finish"
    </button>
  }
  <button class="ghost small" on.click={sketch.choose(:adjust)}>"Cancel"</button>
  if pointer is some(at) { <p class="next-point">{place(sketch.snapped(at))}</p> }
}

view Probe(at: Point) {
  amount = playback.now.ground.amounts[cell_at(at)]
  dose = F64(amount) / F64(microliters_per_dose)
  where_it_is = match playback.now.mission.land.zone(cell_at(at)) {
    :field => "on the field"
    :buffer => "in a buffer"
    :outside => "outside the field"
  }

  <p class="probe">
    <strong>
      if amount == 1 { "Under 0.1 L/ha" } else { "{dose.to_fixed(1)} L/ha" }
    </strong>
    " {where_it_is}, at {place(at)}"
  </p>
}

view DoseScale() {
  live target = editor.plan.target

  <ul class="dose-scale" aria-label="Colors, in L/ha">
    <li><i class="under"></i>"< {percent_of(@target, light_below)}"</li>
    <li><i class="on-target"></i>"{@target} L/ha"</li>
    <li><i class="over"></i>"> {percent_of(@target, heavy_above)}"</li>
    <li><i class="wet-buffer"></i>"In a buffer"</li>
  </ul>
}

fn percent_of(target: Int, percent: Int) -> F64 { F64(target * percent) / 100.0 }
