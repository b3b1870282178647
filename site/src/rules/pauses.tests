import ./spans { stretches }

// Each character is a tick, and "#" is one at which the valve is told to be open.
fn commands_in(picture: Str) -> List<Span> { stretches(picture.bytes.map(mark => mark == '#')) }

// A pause can be sprayed through unless it has a "~" in it.
fn respaced(picture: Str, shortest: Int, lag: Lag = Lag { opening: 0, closing: 0 }) -> Text {
  commands = commands_in(picture)
  bridged = short_pauses(commands, shortest)
    .filter(i => not picture.bytes[commands[i - 1].to..commands[i].from].has('~'))
  sent = spaced(commands, shortest, lag, bridged)
  List
    .filled_by(picture.size, tick => if sent.any(it => it.has(tick)) { "#" } else { "." })
    .join("")
}

test "a pause that's too short goes, and one that's just long enough stays" {
  expect respaced(".##..##...##.", 2) == ".##..##...##."
  expect respaced(".##..##...##.", 3) == ".######...##."
  expect respaced(".##..##...##.", 4) == ".###########."
}

test "the time before the first command, or after the last, is no pause" {
  expect respaced(".#.", 30) == ".#." and respaced("...", 30) == "..."
}

test "a pause that can't be sprayed through is lengthened, and the others are judged alone" {
  expect respaced("##.##~####.##", 3) == "#####...#####"
}

test "a command that's over before the valve has rested is left out, and the next waits too" {
  expect respaced("##~#~#####", 5) == "##.....###"
  expect respaced("##~#.#####", 5) == "##.....###"
}

test "a pause after a command that's left out isn't sprayed through" {
  expect respaced("##~#...###", 4) == "##.....###"
}

test "what's left of a command is left out if the valve would never open" {
  slow_to_open = Lag { opening: 2, closing: 0 }
  expect respaced("###~#####", 3, lag: slow_to_open) == "###...###"
  expect respaced("###~#####", 4, lag: slow_to_open) == "###......"
}

test "with no shortest pause, nothing changes" (flags: List<Bool>) {
  commands = stretches(flags)
  expect short_pauses(commands, 0) == []
  expect spaced(commands, 0, Lag { opening: 0, closing: 0 }, []) == commands
}
