// The suggested switches as a person reads them: in the rows of a table, and in a file.
import csv
import fields
import ./amount { Amount }
import ./mission { Mission }
import ./switches { Switch, switches_of }
import ./valve { tick_ms }

pub data Row {
  send: Amount,
  along: Amount,
  nozzle: Text,
  turn: Text,
  drawn: Amount?,
  shift: Amount?,
  why: Text,
}

pub Row is fields.Fields

// A row has its switch's exact time and place, since rounding either could move it into a buffer.
spec fn tells(row: Row, switch: Switch, mission: Mission) -> Bool {
  row.send.units * 10 == switch.sent * tick_ms
    and row.along.units == (mission.flight.poses.get(switch.sent)?.along else mission.flight.length)
    and row.nozzle == (if switch.side == :left { "Left" } else { "Right" })
    and row.turn == (if switch.is_on { "On" } else { "Off" })
}

pub fn rows_of(mission: Mission) -> List<Row> {
  require mission.timing == :suggested

  spec switches = switches_of(mission)
  claim result.size == switches.size
  claim every i, row in result { tells(row, switches[i], mission) }

  switches_of(mission).map(switch => row_of(switch, mission))
}

fn seconds(ticks: Int) -> Amount { Amount.units(ticks * tick_ms / 10) }

fn row_of(switch: Switch, mission: Mission) -> Row {
  Row {
    send: seconds(switch.sent),
    along: Amount.units(mission.flight.along_at(switch.sent)),
    nozzle: switch.side.label,
    turn: if switch.is_on { "On" } else { "Off" },
    drawn: switch.drawn.map(seconds),
    shift: switch.drawn.map(drawn => seconds(switch.sent - drawn)),
    why: switch.reason.label,
  }
}

spec fn line_of(cells: [Text]) -> [u8] { csv.format_row(cells, cells.size, ',') + "\n" }

spec fn lines_of(rows: [Row]) -> [u8] {
  rows.flat_map(row => line_of(["{row.send}", "{row.along}", row.nozzle, row.turn]))
}

pub fn csv_of(rows: [Row]) -> Text {
  // Under its heading, the file has a line for each row, in order, and nothing else.
  claim result == line_of(["send_s", "along_m", "nozzle", "turn"]) + lines_of(rows)

  var out = csv.Writer.for_programs(',', line_ending: :lf)
  out.write_row(["send_s", "along_m", "nozzle", "turn"])
  spec heading = out.pending_text()
  for at, row in rows {
    invariant out.pending_text() == heading + lines_of(rows[..at])

    out.write_row(["{row.send}", "{row.along}", row.nozzle, row.turn])
  }

  out.take_text()
}
