// The suggested switch times, as a table and as a file.
import browser
import icons { Icon }
import extra/data_table
import widgets/dialog
import ../rules/list_notes { bursts_left_out, pauses_lengthened, pauses_sprayed_through }
import ../rules/settings { Setting }
import ../rules/switch_table { csv_of, rows_of }
import ../state/results
import ./words { range_text }

pub view SwitchList(on.close) {
  live mission = results.suggested_mission
  live rows = rows_of(@mission)
  live left_out = bursts_left_out(@mission)
  live sprayed_through = pauses_sprayed_through(@mission)
  live lengthened = pauses_lengthened(@mission)
  live shortest = Setting.shortest_pause.text_in(@mission.plan)
  live columns = [
    data_table.column("send", "Send at (s)", width: 110, numeric: true),
    data_table.column("along", "Along path (m)", width: 135, numeric: true),
    data_table.column("nozzle", "Nozzle", width: 130),
    data_table.column("turn", "Turn", width: 70),
    data_table.column("drawn", "Drawn at (s)", width: 120, numeric: true),
    data_table.column("shift", "Shift (s)", width: 95, numeric: true),
    data_table.column("why", "Why", width: 165),
  ]
  live table = data_table.table(@rows, row => "{row.nozzle} {row.send}", @columns, is_paged: false)

  <dialog.Dialog class="switch-list" aria-label="Suggested switch times" on.close={on.close()}>
    <h2>"Suggested switch times"</h2>
    <p class="muted">
      "Each switch is sent early by its valve's lag. A nozzle is kept off whenever any of its spray "
      "would land in a buffer or cross one, so a switch may be moved further, or added."
    </p>
    <p class="range">"These times hold for {range_text(@mission.plan.range())}."</p>
    if @sprayed_through > 0 {
      <p class="pauses">
        "{@sprayed_through.with_noun("pause is", "pauses are")} sprayed through, for being shorter "
        "than {@shortest}."
      </p>
    }
    if @lengthened > 0 {
      <p class="pauses">
        "{@lengthened.with_noun("pause is", "pauses are")} lengthened to at least {@shortest}, "
        "since spray there could reach a buffer."
      </p>
    }
    if @left_out > 0 {
      <p class="alert warning">
        "Left out: {@left_out.with_noun("burst")} too close to a buffer, or too short for the valve."
      </p>
    }
    <data_table.Table
      table={@table}
      label="Switches"
      empty="There are no switches to send."
      style.max-height="52vh"
    />
    <footer>
      <button on.click={on.close()}>"Close"</button>
      <button
        class="primary"
        disabled={@rows.is_empty()}
        on.click={Files.download(File([csv_of(@rows)], "switch-times.csv"))}
      >
        <Icon name={icons.download}/>"Download CSV"
      </button>
    </footer>
  </dialog.Dialog>
}
