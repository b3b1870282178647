// The bar along the top.
import icons { Icon }
import ../state/editor
import ./buttons { IconButton }

pub view Header() {
  <header class="top">
    <h1><Icon name={icons.drone}/>"Spray Pass Timeline"</h1>
    <IconButton
      icon={icons.undo_2}
      label="Undo"
      disabled={not editor.can_undo}
      on.click={editor.undo()}
    />
    <IconButton
      icon={icons.redo_2}
      label="Redo"
      disabled={not editor.can_redo}
      on.click={editor.redo()}
    />
  </header>
}
