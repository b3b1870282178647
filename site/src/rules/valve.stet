// A valve answers late, so the switches that are sent to it have to go early. Times are in ticks.
import json { Json }
import ./spans { Span, are_stretches, stretches }

// The model moves in steps of one tick, as a flight controller that runs at 20 Hz does.
pub const tick_ms = 50
pub const ticks_per_second = 1000 / tick_ms
pub const longest_delay = 30

pub type Delay = Int where 0 <= it <= 36

// How long the spray takes to start after "on" is sent, and to stop after "off".
pub data Lag { opening: Delay, closing: Delay }
pub Lag is Json

// Lags that a plan can be set to. Only a margin makes them any longer.
pub type SetLag = Lag where it.opening <= longest_delay and it.closing <= longest_delay

// A command sends "on" at its `from`, and "off" at its `to`.
pub fn Lag.sprays(self, command: Span, tick: Int) -> Bool {
  command.from + @opening <= tick < command.to + @closing
}

pub spec fn is_spraying(commands: [Span], lag: Lag, tick: Int) -> Bool {
  commands.any(command => command.from + lag.opening <= tick < command.to + lag.closing)
}

// The same, for a valve that was shut until one opening lag before `restart`.
pub spec fn is_spraying_after(restart: Int, commands: [Span], lag: Lag, tick: Int) -> Bool {
  any command in commands {
    restart - lag.opening < command.to
      and command.from + lag.opening <= tick < command.to + lag.closing
  }
}

// A stretch has room if it outlasts the closing lag, and the pause before it the opening lag.
spec fn has_room(spans: [Span], i: Int, lag: Lag) -> Bool {
  require 0 <= i < spans.size

  pause_start = if i == 0 { 0 } else { spans[i - 1].to + 1 }
  spans[i].to - spans[i].from > lag.closing and spans[i].from - pause_start >= lag.opening
}

// The same, said of the ticks themselves and not of the stretches that the code finds in them.
pub spec fn is_roomy(stretch: Span, lag: Lag, is_allowed: fn(Int) -> Bool) -> Bool {
  lag.opening <= stretch.from
    and stretch.to - stretch.from > lag.closing
    and (every tick in stretch.from - lag.opening - 1..stretch.from { not is_allowed(tick) })
    and (every tick in stretch.from..stretch.to { is_allowed(tick) })
    and not is_allowed(stretch.to)
}

// Nothing is sent before the start, and each "off" comes after its "on" and before the next one.
pub spec fn take_turns(commands: [Span]) -> Bool {
  every i, command in commands {
    0 <= command.from < command.to and every earlier in 0..i { commands[earlier].to < command.from }
  }
}

// No valve is due to shut before it has opened.
pub spec fn all_spray(commands: [Span], lag: Lag) -> Bool {
  every command in commands { command.from + lag.opening < command.to + lag.closing }
}

pub spec fn is_shifted(command: Span, stretch: Span, lag: Lag) -> Bool {
  command.from == stretch.from - lag.opening and command.to == stretch.to - lag.closing
}

// The commands that make a valve spray at the allowed ticks, and at no others.
pub fn suggest(allowed: [Bool], lag: Lag) -> List<Span> {
  spec wanted = stretches(allowed)
  claim every tick: Int {
    if is_spraying(result, lag, tick) { 0 <= tick < allowed.size and allowed[tick] }
  }

  // Wherever there's room, each switch goes early by exactly its lag.
  claim every i in 0..wanted.size {
    if has_room(wanted, i, lag) { result.any(command => is_shifted(command, wanted[i], lag)) }
  }

  claim every stretch: Span {
    if is_roomy(stretch, lag, tick => allowed.get(tick) == true) {
      result.any(command => is_shifted(command, stretch, lag))
    }
  }

  // The commands can really be sent: none comes before the start, and "on" and "off" take turns.
  claim every command in result { 0 <= command.from < command.to }
  claim every i in 1..result.size { result[i - 1].to < result[i].from }
  claim take_turns(result) and all_spray(result, lag)

  var commands = List<Span>()
  for at, stretch in stretches(allowed) {
    // The commands so far spray only where that's allowed.
    invariant every command in commands {
      every tick in command.from + lag.opening..command.to + lag.closing {
        0 <= tick < allowed.size and allowed[tick]
      }
    }

    // The last "off" is no later than the last stretch's end.
    invariant if commands.last() is some(last) { at > 0 and last.to <= wanted[at - 1].to }

    // So each stretch with room gets its exact times.
    invariant every i in 0..at {
      if has_room(wanted, i, lag) { commands.any(command => is_shifted(command, wanted[i], lag)) }
    }

    // If "on" overtook the last "off", the valve would stay open right across the gap.
    earliest = if commands.last() is some(last) { last.to + 1 } else { 0 }
    on = max(stretch.from - lag.opening, earliest)
    off = stretch.to - lag.closing

    // A stretch that's too short for the valve is left dry, since it would be overshot.
    if on < off and on + lag.opening < stretch.to { commands.push(Span { from: on, to: off }) }
  }

  prove every stretch: Span {
    if is_roomy(stretch, lag, tick => allowed.get(tick) == true) {
      any i in 0..wanted.size { wanted[i] == stretch and has_room(wanted, i, lag) }
    }
  } by {
    roomy_is_found(stretch, allowed, wanted, lag)
  }

  commands
}

// A stretch with room is the span that holds its first tick.
proof fn roomy_is_found(stretch: Span, allowed: [Bool], spans: [Span], lag: Lag) {
  require are_stretches(spans, allowed)
  require is_roomy(stretch, lag, tick => allowed.get(tick) == true)
  claim any i in 0..spans.size { spans[i] == stretch and has_room(spans, i, lag) }

  if spans.find_where(span => span.has(stretch.from)) is some(i) {
    prove allowed.get(spans[i].to) != true and allowed.get(spans[i].to - 1) == true
  }
}
