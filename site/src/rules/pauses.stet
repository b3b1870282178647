// A valve wears if it's switched on again too soon after an "off". A pause is the time between the
// two, and pause `i` is the one before command `i`.
import ./spans { Span }
import ./valve { Lag, all_spray, is_spraying, take_turns }

// No "on" is sent sooner than `shortest` after an "off".
pub spec fn leave_rests(commands: [Span], shortest: Int) -> Bool {
  every later, command in commands {
    every i in 0..later { commands[i].to + shortest <= command.from }
  }
}

pub spec fn is_short(i: Int, commands: [Span], shortest: Int) -> Bool {
  0 < i < commands.size and commands[i].from - commands[i - 1].to < shortest
}

// Each "off" is one of the commands' own, and each "on" is sent during one of them.
pub spec fn end_within(sent: [Span], commands: [Span]) -> Bool {
  every it in sent {
    (any command in commands { command.from <= it.from < command.to })
      and any command in commands { command.to == it.to }
  }
}

// An "on" for command `k` comes late enough after every short pause so far that has to be kept.
spec fn is_rested(
  on: Int,
  k: Int,
  commands: [Span],
  shortest: Int,
  is_bridged: fn(Int) -> Bool,
) -> Bool {
  every i in 1..=k {
    if is_short(i, commands, shortest) and not is_bridged(i) { commands[i - 1].to + shortest <= on }
  }
}

// The valve is on for the rest of command `k` from any time at which it has rested, and could open.
spec fn covers(
  sent: [Span],
  k: Int,
  commands: [Span],
  shortest: Int,
  lag: Lag,
  is_bridged: fn(Int) -> Bool,
) -> Bool {
  every on in commands[k].from..commands[k].to {
    if on + lag.opening < commands[k].to + lag.closing
        and is_rested(on, k, commands, shortest, is_bridged) {
      any it in sent { it.from <= on and commands[k].to <= it.to }
    }
  }
}

// The commands are changed as the shortest pause calls for, and no more.
pub spec fn is_spacing(
  sent: [Span],
  commands: [Span],
  shortest: Int,
  lag: Lag,
  is_bridged: fn(Int) -> Bool,
) -> Bool {
  end_within(sent, commands)
    and (if (every i in 1..commands.size { not is_short(i, commands, shortest) }) {
      sent == commands
    })
    and (every k in 0..commands.size { covers(sent, k, commands, shortest, lag, is_bridged) })
    // A pause that's long enough keeps its "on".
    and (every k in 0..commands.size {
      is_short(k, commands, shortest) or any it in sent { it.from == commands[k].from }
    })
    // One that's sprayed through loses its "off", and the valve is off for all of any other.
    and every i in 1..commands.size {
      every it in sent {
        if is_bridged(i) {
          it.to != commands[i - 1].to
        } else {
          it.to <= commands[i - 1].to or commands[i].from <= it.from
        }
      }
    }
}

// The ticks at which a pause stops the spray.
pub fn gap_of(i: Int, commands: [Span], lag: Lag) -> Span {
  require 0 < i < commands.size

  Span { from: commands[i - 1].to + lag.closing, to: commands[i].from + lag.opening }
}

// The pauses that are too short, in order.
pub fn short_pauses(commands: [Span], shortest: Int) -> List<Int> {
  claim every i: Int { result.has(i) == is_short(i, commands, shortest) }

  List
    .filled_by(commands.size, i => i)
    .filter(i => i > 0 and commands[i].from - commands[i - 1].to < shortest)
}

// The same commands with no pause that's too short. Those in `bridged` are sprayed through, and the
// other short ones are lengthened.
pub fn spaced(commands: [Span], shortest: Int, lag: Lag, bridged: [Int]) -> List<Span> {
  proved require take_turns(commands), all_spray(commands, lag)
  proved require every i in bridged { is_short(i, commands, shortest) }
  claim take_turns(result) and all_spray(result, lag) and leave_rests(result, shortest)
  claim is_spacing(result, commands, shortest, lag, i => bridged.has(i))

  // The only new spray is in the pauses that are sprayed through.
  claim every tick: Int {
    if is_spraying(result, lag, tick) {
      is_spraying(commands, lag, tick) or any i in bridged {
        commands[i - 1].to + lag.closing <= tick < commands[i].from + lag.opening
      }
    }
  }

  var sent = List<Span>()
  for at, command in commands {
    invariant take_turns(sent) and all_spray(sent, lag) and leave_rests(sent, shortest)
    invariant every it in sent { it.to <= commands[at - 1].to }

    // If the last command was left out, the valve is still resting from a pause that was kept.
    invariant if sent.last() is some(last) and last.to != commands[at - 1].to {
      any i in 1..at {
        is_short(i, commands, shortest) and not bridged.has(i) and last.to == commands[i - 1].to
      }
    }

    invariant if (every i in 1..commands.size { not is_short(i, commands, shortest) }) {
      sent == commands[..at]
    }

    invariant every k in 0..at {
      covers(sent, k, commands, shortest, lag, i => bridged.has(i))
    }

    invariant every i in 1..at {
      every it in sent {
        if bridged.has(i) {
          it.to != commands[i - 1].to
        } else {
          it.to <= commands[i - 1].to or commands[i].from <= it.from
        }
      }
    }

    last = sent.last() else {
      sent.push(command)
      continue
    }

    // If the command before was left out, there's no spray to carry on.
    if bridged.has(at) and last.to == commands[at - 1].to {
      sent[sent.size - 1].to = command.to
      continue
    }

    // What's left of a command may be too short for the valve, and is then left dry.
    on = max(command.from, last.to + shortest)
    if on < command.to and on + lag.opening < command.to + lag.closing {
      sent.push(Span { from: on, to: command.to })
    }
  }

  sent
}
