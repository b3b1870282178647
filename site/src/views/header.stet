// The bar along the top.
import icons { Icon }
import ../state/commands
import ../state/editor
import ./buttons { IconButton }
import ./help { Help }

pub view Header() {
  var shows_help = false

  <header class="top">
    <h1><Icon name={icons.drone}/>"Spray Pass Timeline"</h1>
    <IconButton
      icon={icons.undo_2}
      label="Undo"
      disabled={not commands.can_undo}
      on.click={commands.run(:undo)}
    />
    <IconButton
      icon={icons.redo_2}
      label="Redo"
      disabled={not editor.can_redo}
      on.click={commands.run(:redo)}
    />
    <IconButton
      icon={icons.circle_question_mark}
      label="How it works"
      on.click={@shows_help = true}
    />
    if @shows_help { <Help on.close={@shows_help = false}/> }
  </header>
}
