// Plans for the tests. All but the random ones have results that are easy to work out by hand.
import random
import ./curve { Key }
import ./geometry { Point }
import ./land { Strip }
import ./margins { Margins }
import ./plan { Plan }
import ./spans { Span }
import ./spray { Boom, Wind }
import ./valve { Lag }

pub fn meters(x: Int, y: Int) -> Point { Point { x: x * 100, y: y * 100 } }

pub const widest_margins = Margins { speed_steps: 30, turn_steps: 9, lag_steps: 6 }

// An 84 m pass at 6 m/s, which takes 14 s. It sprays the 60 m from x = 18 to x = 78, so for 10 s,
// and each nozzle gives 3.6 L/min. That's 1.2 L on a 5 m swath, or 40 L/ha. The valves take 0.6 s
// to open and 0.4 s to close.
pub fn one_pass() -> Plan {
  Plan {
    ..Plan.blank(),
    outline: [meters(18, 20), meters(78, 20), meters(78, 36), meters(18, 36)],
    route: [meters(6, 28), meters(90, 28)],
    left: [Span { from: 1200, to: 7200 }],
    right: [Span { from: 1200, to: 7200 }],
  }
}

// The same pass at 8 L/min from a 1 L tank, which lasts one nozzle for 150 ticks, or two for 75.
pub fn thirsty_pass() -> Plan {
  Plan { ..one_pass(), tank: 1, flow: [Key { at: 0, value: 800 }] }
}

// A strip that's 2 m wide, and runs from the top of the map to the bottom.
pub fn ditch_at(x: Int) -> Strip { Strip { from: meters(x, 0), to: meters(x, 56), width: 200 } }

// An 80 m pass near the top of a field of 60 m by 20. It sprays from x = 18 to x = 78 too.
pub fn top_row() -> Plan {
  Plan {
    ..Plan.blank(),
    outline: [meters(18, 10), meters(78, 10), meters(78, 30), meters(18, 30)],
    route: [meters(8, 12), meters(88, 12)],
    left: [Span { from: 1000, to: 7000 }],
    right: [Span { from: 1000, to: 7000 }],
  }
}

// That pass, with the same bursts on both nozzles. Their ends are in centimeters along the path.
pub fn top_row_with(ends: [(Int, Int)]) -> Plan {
  bursts = ends.map(((from, to)) => Span { from, to })
  Plan { ..top_row(), left: bursts, right: bursts }
}

// Each nozzle is suggested one pause, of 300 ms, from tick 126 to 132.
pub fn gapped_row() -> Plan { top_row_with([(1000, 4000), (4300, 7000)]) }

// Strips that are 1 m wide, and run right across the map.
pub const creek = Strip { from: meters(60, 0), to: meters(60, 56), width: 100 }

pub fn row_over_creek() -> Plan { Plan { ..top_row(), strips: [creek] } }

pub fn creek_along(south: Int) -> Strip {
  Strip { from: meters(0, south), to: meters(96, south), width: 100 }
}

// That pass from 5 m up in 8 m/s, so that its spray lands in bands 5, 10 and 20 m downwind.
pub fn top_row_in_gale(from: Int) -> Plan {
  Plan { ..top_row(), boom: Boom { swath: 500, height: 500 }, wind: Wind { speed: 800, from } }
}

// A slow pass over two ditches in a breeze. Each nozzle has its own long and short bursts, and the
// tank runs dry several times.
pub fn busy_pass(seed: u32, lag: Lag) -> Plan {
  var rng = random.new(seed)
  Plan {
    ..one_pass(),
    strips: [ditch_at(10 + rng.below(40)), ditch_at(50 + rng.below(40))],
    speed: [Key { at: 0, value: 200 }, Key { at: 8400, value: 200 + rng.below(200) }],
    flow: [Key { at: 0, value: 800 }, Key { at: 8400, value: 500 + rng.below(300) }],
    left: random_bursts(edit rng),
    right: random_bursts(edit rng),
    wind: Wind { speed: rng.below(200), from: rng.below(360) },
    lag,
    tank: 1,
  }
}

// One tick of spray from the left nozzle, on any heading and often at the map's edge. There's a
// short strip near where the wind would take it.
pub fn one_puff(seed: u32, boom: Boom, wind: Wind) -> Plan {
  var rng = random.new(seed)
  start = Point.near(F64(rng.below(11_600) - 1000), F64(rng.below(7600) - 1000))
  (drift, angle) =
    (rng.float() * F64(wind.speed * boom.height) / 200.0, F64(wind.from).to_radians())
  near = Point.near(F64(start.x) - drift * angle.sin(), F64(start.y) + drift * angle.cos())
    .moved(rng.below(1000) - 500, rng.below(1000) - 500)
  Plan {
    ..Plan.blank(),
    route: [start, start.moved(rng.below(41) - 20, rng.below(41) - 20)],
    strips: [
      Strip {
        from: near,
        to: near.moved(rng.below(200), rng.below(200)),
        width: 50 + rng.below(200),
      },
    ],
    left: [Span { from: 0, to: 30 }],
    lag: Lag { opening: 0, closing: 0 },
    boom,
    wind,
  }
}

// Up to six keys on the 80 m from the start of a path, at so few places that there are often steps.
pub fn random_curve(seed: u32) -> List<Key> {
  var rng = random.new(seed), keys = List<Key>()
  for _ in 0..=rng.below(6) {
    keys.push(Key { at: 1000 * rng.below(9), value: 100 + rng.below(700) })
  }

  keys.sorted_by(key => key.at)
}

fn random_bursts(edit rng: random.Rng) -> List<Span> {
  var bursts = List<Span>(), from = rng.below(300)
  while from < 8400 {
    to = from + 20 + rng.below(900)
    bursts.push(Span { from, to })
    from = to + rng.below(300)
  }

  bursts
}
