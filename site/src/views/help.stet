// How to use the page, and what its model leaves out.
import widgets/dialog
import widgets/shortcuts
import ../state/commands

pub view Help(on.close) {
  <dialog.Dialog class="help" aria-label="How it works" on.close={on.close()}>
    <h2>"How it works"</h2>
    <div class="columns">
      <div>
        <ol>
          <li>
            <strong>"Draw"</strong>
            " a field, any buffer strips that must stay dry, and a path. Lay rows draws a path for you."
          </li>
          <li>
            <strong>"Edit the tracks."</strong>
            " They're tied to the path, so a change of speed doesn't move the spray. Flow is for each nozzle."
          </li>
          <li>
            <strong>"Play"</strong>
            ", or drag along the ruler. The dose is heavy where the drone slows, unless the flow drops with it."
          </li>
          <li>
            <strong>"Choose Suggested"</strong>
            " to send each switch early by its valve's lag, and keep the buffers dry."
          </li>
          <li>
            <strong>"Set margins"</strong>
            " for the wind and the lags. The suggested times hold throughout that range, and a trial flies them anywhere in it."
          </li>
        </ol>
        <p>
          "Tab goes from handle to handle, and the arrows move one, further with Shift. Enter goes "
          "to its numbers, and Escape comes back. Before the handles comes the map's cursor, which "
          "reads the dose, and draws when you press Enter."
        </p>
        <p class="muted">
          "The model has half-meter cells, 50 ms steps, a steady wind and three sizes of droplet. "
          "It has no gusts or evaporation, and real spray can drift further. Test before you fly."
        </p>
      </div>
      <shortcuts.Sheet commands={commands.all.filter(command => command.keys != "backspace")}/>
    </div>
    <footer><button class="primary" on.click={on.close()}>"Close"</button></footer>
  </dialog.Dialog>
}
