// A valve wears if it's switched on again too soon after an "off". A pause is the time between the
// two, and pause `i` is the one before command `i`.
import ./spans { Span }
import ./valve { Lag, all_spray, is_spraying, take_turns }

// No "on" is sent sooner than `shortest` after an "off".
pub spec fn leave_rests(commands: [Span], shortest: Int) -> Bool {
  every later, command in commands {
    every i in 0..later { commands[i].to + shortest <= command.from }
  }
}

pub spec fn is_short(i: Int, commands: [Span], shortest: Int) -> Bool {
  0 < i < commands.size and commands[i].from - commands[i - 1].to < shortest
}

// The ticks at which a pause stops the spray.
pub fn gap_of(i: Int, commands: [Span], lag: Lag) -> Span {
  require 0 < i < commands.size

  Span { from: commands[i - 1].to + lag.closing, to: commands[i].from + lag.opening }
}

// The pauses that are too short, in order.
pub fn short_pauses(commands: [Span], shortest: Int) -> List<Int> {
  claim every i: Int { result.has(i) == is_short(i, commands, shortest) }

  List
    .filled_by(commands.size, i => i)
    .filter(i => i > 0 and commands[i].from - commands[i - 1].to < shortest)
}

// The same commands with no pause that's too short. Those in `bridged` are sprayed through, and the
// other short ones are lengthened.
pub fn spaced(commands: [Span], shortest: Int, lag: Lag, bridged: [Int]) -> List<Span> {
  proved require take_turns(commands), all_spray(commands, lag)
  proved require every i in bridged { is_short(i, commands, shortest) }
  claim take_turns(result) and all_spray(result, lag) and leave_rests(result, shortest)

  var sent = List<Span>()
  for at, command in commands {
    last = sent.last() else {
      sent.push(command)
      continue
    }

    // If the command before was left out, there's no spray to carry on.
    if bridged.has(at) and last.to == commands[at - 1].to {
      sent[sent.size - 1].to = command.to
      continue
    }

    // What's left of a command may be too short for the valve, and is then left dry.
    on = max(command.from, last.to + shortest)
    if on < command.to and on + lag.opening < command.to + lag.closing {
      sent.push(Span { from: on, to: command.to })
    }
  }

  sent
}
