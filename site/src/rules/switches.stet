// The suggested switches, one by one, each with the reason for its time.
import ./mission { Mission, drawn_commands }
import ./spans { Span }
import ./spray { Side }

pub table Reason | label: Str {
  lag            | "Valve lag"
  buffer         | "Lag and buffer"
  too_soon       | "As soon as it can"
}

// `drawn` is the tick at which this switch was drawn. One that's added to cross a buffer has none.
pub data Switch { side: Side, is_on: Bool, sent: Int, drawn: Int?, reason: Reason }

// Both nozzles' switches, in the order that they're sent.
pub fn switches_of(mission: Mission) -> List<Switch> {
  Side.all.flat_map(side => switches_for(mission, side)).sorted_by(it => it.sent)
}

fn switches_for(mission: Mission, side: Side) -> List<Switch> {
  var switches = List<Switch>()
  for burst in drawn_commands(side, mission.plan, mission.flight) {
    commands = commands_within(burst, mission, side)
    for i, command in commands {
      (starts, stops) =
        (command.from + mission.plan.lag.opening, command.to + mission.plan.lag.closing)
      switches.push(Switch {
        side,
        is_on: true,
        sent: command.from,
        drawn: if i == 0 { burst.from } else { none },
        reason: reason_for_start(starts, burst, mission, side),
      })

      switches.push(Switch {
        side,
        is_on: false,
        sent: command.to,
        drawn: if i == commands.size - 1 { burst.to } else { none },
        reason: if stops == burst.to { :lag } else { :buffer },
      })
    }
  }

  switches
}

fn commands_within(burst: Span, mission: Mission, side: Side) -> List<Span> {
  mission.commands(side).filter(command => burst.has(command.from + mission.plan.lag.opening))
}

fn reason_for_start(starts: Int, burst: Span, mission: Mission, side: Side) -> Reason {
  if starts == burst.from { return :lag }
  if mission.reaches_buffer(side, starts - 1) { :buffer } else { :too_soon }
}

// How many of the drawn bursts get no spray at all.
pub fn bursts_left_out(mission: Mission) -> Int {
  Side.all.sum(side => {
    drawn_commands(side, mission.plan, mission.flight)
      .count(burst => commands_within(burst, mission, side).is_empty())
  })
}
