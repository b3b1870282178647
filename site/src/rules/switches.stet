// The suggested switches, one by one, each with the reason for its time.
import ./mission { Mission }
import ./pauses { gap_of, short_pauses }
import ./promises { are_as_drawn, is_safe }
import ./schedule { drawn_commands }
import ./spans { Span }
import ./spray { Side }
import ./valve { Lag, is_spraying, take_turns }

pub table Reason | label: Str {
  lag            | "Valve lag"
  buffer         | "Lag and buffer"
  too_soon       | "As soon as it can"
  margin         | "Margin"
  pause          | "Pause for a buffer"
}

// `drawn` is the tick at which this switch was drawn. One that's added to cross a buffer has none.
pub data Switch { side: Side, is_on: Bool, sent: Int, drawn: Int?, reason: Reason }

// A nozzle that's switched on at `since` sprays from one opening lag later, until one closing lag
// after the next "off" on the list.
pub spec fn is_still_on(switches: [Switch], side: Side, since: Int, lag: Lag, tick: Int) -> Bool {
  since + lag.opening <= tick and every off in switches {
    if off.side == side and not off.is_on and off.sent > since { tick < off.sent + lag.closing }
  }
}

// Whether a nozzle sprays at a tick, if its valve is sent just what the list says.
pub spec fn list_sprays(switches: [Switch], side: Side, lag: Lag, tick: Int) -> Bool {
  any on in switches {
    on.side == side and on.is_on and is_still_on(switches, side, on.sent, lag, tick)
  }
}

// The list has an "on" and an "off" for each of a nozzle's commands, and nothing else for it.
pub spec fn lists(switches: [Switch], side: Side, commands: [Span]) -> Bool {
  (every command in commands {
    has_switch(switches, side, true, command.from) and has_switch(switches, side, false, command.to)
  })
    and every switch in switches {
      if switch.side == side { is_end_of(switch, commands) }
    }
}

spec fn has_switch(switches: [Switch], side: Side, is_on: Bool, sent: Int) -> Bool {
  any switch in switches {
    switch.side == side and switch.is_on == is_on and switch.sent == sent
  }
}

spec fn is_end_of(switch: Switch, commands: [Span]) -> Bool {
  any command in commands {
    switch.sent == if switch.is_on { command.from } else { command.to }
  }
}

// Both nozzles' switches, in the order that they're sent.
pub fn switches_of(mission: Mission) -> List<Switch> {
  require mission.timing == :suggested

  claim every side: Side { lists(result, side, mission.commands(side)) }
  claim every later in 0..result.size {
    every i in 0..later {
      result[i].sent <= result[later].sent
        and (result[i].sent < result[later].sent or result[i].side != result[later].side)
    }
  }

  // No nozzle is switched on again sooner than the shortest pause after it's switched off.
  claim every off in result {
    every on in result {
      if on.side == off.side and on.is_on and not off.is_on and off.sent <= on.sent {
        on.sent - off.sent >= mission.plan.shortest_pause
      }
    }
  }

  // Flying the list opens the valves just when the commands do, and no spray reaches a buffer.
  claim every side: Side {
    every tick: Int {
      list_sprays(result, side, mission.plan.lag, tick)
        == is_spraying(mission.commands(side), mission.plan.lag, tick)
    }
  }

  claim every side: Side {
    every tick: Int {
      if list_sprays(result, side, mission.plan.lag, tick) { mission.may_spray(side, tick) }
    }
  }

  switches = (switches_for(mission, :left) + switches_for(mission, :right)).sorted_by(it => it.sent)
  prove every side: Side { lists(switches, side, mission.commands(side)) }
  prove every side: Side {
    every tick: Int {
      list_sprays(switches, side, mission.plan.lag, tick)
        == is_spraying(mission.commands(side), mission.plan.lag, tick)
    }
  } by {
    list_is_flown(switches, side, mission.commands(side), mission.plan.lag)
  }

  switches
}

// This is about what she flies from the start: the list, with any lags from the range.
pub proof fn list_is_safe(
  mission: Mission,
  switches: List<Switch>,
  side: Side,
  lag: Lag,
  tick: Int,
) {
  require mission.timing == :suggested, mission.plan.range().has_lag(lag)
  require switches_of(mission) returns _, switches_of(mission) == switches
  claim if list_sprays(switches, side, lag, tick) {
    is_safe(tick, side, mission.plan, mission.longest)
  }

  list_is_flown(switches, side, mission.commands(side), lag)
  if list_sprays(switches, side, lag, tick) { mission.is_safe_in(lag, side, tick) }
}

// If a nozzle is switched on during one of its commands, it's that command's "off" that stops it.
pub proof fn own_off_stops_it(switches: [Switch], side: Side, commands: [Span], lag: Lag) {
  require lists(switches, side, commands), take_turns(commands)
  claim every command in commands {
    every since in command.from..command.to {
      every tick: Int {
        is_still_on(switches, side, since, lag, tick)
          == (since + lag.opening <= tick < command.to + lag.closing)
      }
    }
  }
}

proof fn list_is_flown(switches: [Switch], side: Side, commands: [Span], lag: Lag) {
  require lists(switches, side, commands), take_turns(commands)
  claim every tick: Int {
    list_sprays(switches, side, lag, tick) == is_spraying(commands, lag, tick)
  }

  // Each "on" in the list starts a command, and so sprays for just as long as that does.
  own_off_stops_it(switches, side, commands, lag)
}

fn switches_for(mission: Mission, side: Side) -> List<Switch> {
  proved require mission.timing == :suggested
  claim lists(result, side, mission.commands(side))
  claim every switch in result { switch.side == side }
  claim every later in 0..result.size {
    every i in 0..later { result[i].sent < result[later].sent }
  }

  bursts = drawn_commands(side, mission.plan, mission.longest)
  commands = mission.commands(side)
  unmoved = mission.unspaced_without_margins(side)
  var switches = List<Switch>()
  for at, command in commands {
    invariant switches.size == 2 * at
    invariant every i, switch in switches {
      switch.side == side
        and switch.is_on == (i % 2 == 0)
        and switch.sent == if i % 2 == 0 { commands[i / 2].from } else { commands[i / 2].to }
    }

    // Each switch keeps the drawn time and the reason that it has with no shortest pause.
    first = piece_at(command.from, bursts, mission, side)
    switches.push(Switch {
      side,
      is_on: true,
      sent: command.from,
      drawn: if commands_within(first.burst, mission, side).first() == first.command {
        first.burst.from
      } else {
        none
      },
      reason: if command.from != first.command.from {
        :pause
      } else if unmoved.any(it => it.from == command.from) {
        reason_for_start(command.from + mission.plan.lag.opening, first.burst, mission, side)
      } else {
        :margin
      },
    })

    last = piece_at(command.to - 1, bursts, mission, side)
    switches.push(Switch {
      side,
      is_on: false,
      sent: command.to,
      drawn: if commands_within(last.burst, mission, side).last() == last.command {
        last.burst.to
      } else {
        none
      },
      reason: if unmoved.any(it => it.to == command.to) {
        reason_for_stop(command.to + mission.plan.lag.closing, last.burst)
      } else {
        :margin
      },
    })
  }

  prove every i, command in commands {
    switches[2 * i].sent == command.from
      and switches[2 * i].is_on
      and switches[2 * i + 1].sent == command.to
      and not switches[2 * i + 1].is_on
  }

  switches
}

// One of the commands with no shortest pause, and the drawn burst that it sprays in.
data Piece { command: Span, burst: Span }

fn piece_at(tick: Int, bursts: [Span], mission: Mission, side: Side) -> Piece {
  proved require mission.unspaced(side).any(it => it.has(tick))
  proved require mission.timing == :suggested
  proved require are_as_drawn(bursts, side, mission.plan, mission.longest)

  command = mission.unspaced(side).first_where(it => it.has(tick))
    else panic("a command starts and ends within a piece")
  starts = command.from + mission.plan.lag.opening

  // The command sprays at that tick.
  prove is_spraying(mission.unspaced(side), mission.plan.lag, starts)

  // So the search can't fail.
  prove bursts.any(it => it.has(starts))
  burst = bursts.first_where(it => it.has(starts)) else panic("spray starts within a burst")
  Piece { command, burst }
}

fn commands_within(burst: Span, mission: Mission, side: Side) -> List<Span> {
  mission.unspaced(side).filter(command => burst.has(command.from + mission.plan.lag.opening))
}

fn reason_for_start(starts: Int, burst: Span, mission: Mission, side: Side) -> Reason {
  if starts == burst.from { return :lag }
  if mission.is_held_off(side, starts - 1) { :buffer } else { :too_soon }
}

fn reason_for_stop(stops: Int, burst: Span) -> Reason {
  if stops == burst.to { :lag } else { :buffer }
}

pub fn pauses_sprayed_through(mission: Mission) -> Int {
  Side.all.sum(side => gaps_sprayed_through(mission, side).size)
}

fn gaps_sprayed_through(mission: Mission, side: Side) -> List<Span> {
  unspaced = mission.unspaced(side)
  short_pauses(unspaced, mission.plan.shortest_pause)
    .filter(i => mission.commands(side).any(it => it.has(unspaced[i - 1].to)))
    .map(i => gap_of(i, unspaced, mission.plan.lag))
}

// How many pauses are too short, and still have their "off" for the sake of a buffer.
pub fn pauses_lengthened(mission: Mission) -> Int {
  Side.all.sum(side => {
    unspaced = mission.unspaced(side)
    short_pauses(unspaced, mission.plan.shortest_pause)
      .count(i => mission.commands(side).any(it => it.to == unspaced[i - 1].to))
  })
}

// How many of the drawn bursts get no spray at all.
pub fn bursts_left_out(mission: Mission) -> Int {
  Side.all.sum(side => {
    gaps = gaps_sprayed_through(mission, side)
    mission.plan.bursts(side).count(it => not gets_spray(it, gaps, mission, side))
  })
}

fn gets_spray(burst: Span, sprayed_gaps: [Span], mission: Mission, side: Side) -> Bool {
  (from, to) = (mission.flight.tick_at(burst.from), mission.flight.tick_at(burst.to))

  // A burst that falls between two ticks has none of its own, but may be sprayed straight through.
  if from == to { return sprayed_gaps.any(gap => gap.from <= from <= gap.to) }
  for tick in from..to {
    if mission.commands(side).any(command => mission.plan.lag.sprays(command, tick)) { return true }
  }

  false
}
