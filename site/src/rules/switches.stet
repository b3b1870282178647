// The list of suggested switches, and the proofs that flying it is safe.
import ./mission { Mission }
import ./promises { is_safe }
import ./reasons { Explainer, Explanation, Reason }
import ./spans { Span }
import ./spray { Side }
import ./valve { Lag, is_spraying, take_turns }

// `drawn` and `reason` are its Explanation.
pub data Switch { side: Side, is_on: Bool, sent: Int, drawn: Int?, reason: Reason }

fn Switch.new(side: Side, is_on: Bool, sent: Int, why: Explanation) -> Switch {
  Switch { side, is_on, sent, drawn: why.drawn, reason: why.reason }
}

// A nozzle that's switched on at `since` sprays from one opening lag later, until one closing lag
// after the next "off" on the list.
pub spec fn is_still_on(switches: [Switch], side: Side, since: Int, lag: Lag, tick: Int) -> Bool {
  since + lag.opening <= tick and every off in switches {
    if off.side == side and not off.is_on and off.sent > since { tick < off.sent + lag.closing }
  }
}

// Whether a nozzle sprays at a tick, if its valve is sent just what the list says.
pub spec fn list_sprays(switches: [Switch], side: Side, lag: Lag, tick: Int) -> Bool {
  any on in switches {
    on.side == side and on.is_on and is_still_on(switches, side, on.sent, lag, tick)
  }
}

// The list has an "on" and an "off" for each of a nozzle's commands, and nothing else for it.
pub spec fn lists(switches: [Switch], side: Side, commands: [Span]) -> Bool {
  (every command in commands {
    has_switch(switches, side, true, command.from) and has_switch(switches, side, false, command.to)
  })
    and every switch in switches {
      if switch.side == side { is_end_of(switch, commands) }
    }
}

spec fn has_switch(switches: [Switch], side: Side, is_on: Bool, sent: Int) -> Bool {
  any switch in switches {
    switch.side == side and switch.is_on == is_on and switch.sent == sent
  }
}

spec fn is_end_of(switch: Switch, commands: [Span]) -> Bool {
  any command in commands {
    switch.sent == if switch.is_on { command.from } else { command.to }
  }
}

// Both nozzles' switches, in the order that they're sent.
pub fn switches_of(mission: Mission) -> List<Switch> {
  require mission.timing == :suggested

  claim every side: Side { lists(result, side, mission.commands(side)) }
  claim every later in 0..result.size {
    every i in 0..later {
      result[i].sent <= result[later].sent
        and (result[i].sent < result[later].sent or result[i].side != result[later].side)
    }
  }

  // No nozzle is switched on again sooner than the shortest pause after it's switched off.
  claim every off in result {
    every on in result {
      if on.side == off.side and on.is_on and not off.is_on and off.sent <= on.sent {
        on.sent - off.sent >= mission.plan.shortest_pause
      }
    }
  }

  // Flying the list opens the valves just when the commands do, and no spray reaches a buffer.
  claim every side: Side {
    every tick: Int {
      list_sprays(result, side, mission.plan.lag, tick)
        == is_spraying(mission.commands(side), mission.plan.lag, tick)
    }
  }

  claim every side: Side {
    every tick: Int {
      if list_sprays(result, side, mission.plan.lag, tick) { mission.may_spray(side, tick) }
    }
  }

  switches = (switches_for(mission, :left) + switches_for(mission, :right)).sorted_by(it => it.sent)
  prove every side: Side { lists(switches, side, mission.commands(side)) }
  prove every side: Side {
    every tick: Int {
      list_sprays(switches, side, mission.plan.lag, tick)
        == is_spraying(mission.commands(side), mission.plan.lag, tick)
    }
  } by {
    list_is_flown(switches, side, mission.commands(side), mission.plan.lag)
  }

  switches
}

// This is about what she flies from the start: the list, with any lags from the range.
pub proof fn list_is_safe(
  mission: Mission,
  switches: List<Switch>,
  side: Side,
  lag: Lag,
  tick: Int,
) {
  require mission.timing == :suggested, mission.plan.range().has_lag(lag)
  require switches_of(mission) returns _, switches_of(mission) == switches
  claim if list_sprays(switches, side, lag, tick) {
    is_safe(tick, side, mission.plan, mission.longest)
  }

  list_is_flown(switches, side, mission.commands(side), lag)
  if list_sprays(switches, side, lag, tick) { mission.is_safe_in(lag, side, tick) }
}

// If a nozzle is switched on during one of its commands, it's that command's "off" that stops it.
pub proof fn own_off_stops_it(switches: [Switch], side: Side, commands: [Span], lag: Lag) {
  require lists(switches, side, commands), take_turns(commands)
  claim every command in commands {
    every since in command.from..command.to {
      every tick: Int {
        is_still_on(switches, side, since, lag, tick)
          == (since + lag.opening <= tick < command.to + lag.closing)
      }
    }
  }
}

proof fn list_is_flown(switches: [Switch], side: Side, commands: [Span], lag: Lag) {
  require lists(switches, side, commands), take_turns(commands)
  claim every tick: Int {
    list_sprays(switches, side, lag, tick) == is_spraying(commands, lag, tick)
  }

  // Each "on" in the list starts a command, and so sprays for just as long as that does.
  own_off_stops_it(switches, side, commands, lag)
}

fn switches_for(mission: Mission, side: Side) -> List<Switch> {
  proved require mission.timing == :suggested
  claim lists(result, side, mission.commands(side))
  claim every switch in result { switch.side == side }
  claim every later in 0..result.size {
    every i in 0..later { result[i].sent < result[later].sent }
  }

  commands = mission.commands(side)
  explainer = Explainer(mission, side)
  var switches = List<Switch>()
  for at, command in commands {
    invariant switches.size == 2 * at
    invariant every i, switch in switches {
      switch.side == side
        and switch.is_on == (i % 2 == 0)
        and switch.sent == if i % 2 == 0 { commands[i / 2].from } else { commands[i / 2].to }
    }

    switches.push(Switch(side, true, command.from, explainer.explain_on(command.from)))
    switches.push(Switch(side, false, command.to, explainer.explain_off(command.to)))
  }

  prove every i, command in commands {
    switches[2 * i].sent == command.from
      and switches[2 * i].is_on
      and switches[2 * i + 1].sent == command.to
      and not switches[2 * i + 1].is_on
  }

  switches
}
