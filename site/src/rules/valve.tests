// Each character is a tick, and "#" is one at which spray is allowed, or comes out.
fn flags(picture: Str) -> List<Bool> { picture.bytes.map(mark => mark == '#') }

fn is_open(commands: [Span], lag: Lag, tick: Int) -> Bool {
  commands.any(command => lag.sprays(command, tick))
}

fn sprayed(picture: Str, lag: Lag) -> Text {
  commands = suggest(flags(picture), lag)
  List
    .filled_by(picture.size, tick => if is_open(commands, lag, tick) { "#" } else { "." })
    .join("")
}

test "each switch goes early by its own lag" {
  lag = Lag { opening: 3, closing: 1 }
  expect suggest(flags(".....####...."), lag) == [Span { from: 2, to: 8 }]
  expect sprayed(".....####....", lag) == ".....####...."
}

test "nothing can be sent before the flight starts" {
  expect sprayed("######..", Lag { opening: 2, closing: 1 }) == "..####.."
}

test "a valve that's slow to open starts late after a short gap, and doesn't spray across it" {
  expect sprayed(".....###.######", Lag { opening: 4, closing: 1 }) == ".....###....###"
}

test "a valve that's slow to close skips a stretch that it would overshoot" {
  expect sprayed("...##...####..", Lag { opening: 1, closing: 3 }) == "........####.."
}

test "with no lag, the spray is just what's allowed" (allowed: List<Bool>) {
  lag = Lag { opening: 0, closing: 0 }
  commands = suggest(allowed, lag)
  expect List.filled_by(allowed.size, tick => is_open(commands, lag, tick)) == allowed
}

test "stretches with room around them are sprayed from end to end" (lag: Lag, lengths: List<u8>) {
  var allowed = List<Bool>()
  for i, length in lengths[..min(lengths.size, 8)] {
    allowed.grow_by(max(lag.opening, lag.closing) + 1 + Int(length) % 5, i % 2 == 1)
  }

  commands = suggest(allowed, lag)
  expect List.filled_by(allowed.size, tick => is_open(commands, lag, tick)) == allowed
}

test "a valve that's told to shut before it has opened stays shut only if that takes effect first" {
  lag = Lag { opening: 12, closing: 8 }
  for (off, ticks_open) in [(3, 0), (4, 0), (5, 1), (9, 5)] {
    open = List.filled_by(30, tick => is_open([Span { from: 0, to: off }], lag, tick))
    expect open.count(it => it) == ticks_open
  }
}
