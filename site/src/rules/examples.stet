// Plans to start from.
import ./autofill { with_route }
import ./geometry { Point }
import ./land { Strip }
import ./plan { Plan }
import ./route { Route }
import ./rows { lay_rows }
import ./spray { Boom, Wind }

pub table Example | label: Str {
  creek           | "Creek field"
  wedge           | "Wedge with a well"
  row_end         | "Two rows, to study one turn"
}

pub fn Example.plan(self) -> Plan {
  bare = match self {
    :creek => creek_field()
    :wedge => wedge_with_well()
    :row_end => two_rows()
  }

  with_route(bare, Route.of(lay_rows(bare).waypoints) else panic("the examples are small"))
}

fn at(x: Int, y: Int) -> Point { Point { x: x * 100, y: y * 100 } }

// The rows end at a creek, and the wind blows toward it.
fn creek_field() -> Plan {
  Plan {
    ..Plan.blank(),
    outline: [at(10, 10), at(81, 10), at(73, 28), at(76, 45), at(16, 45)],
    strips: [
      Strip { from: at(88, 3), to: at(77, 28), width: 400 },
      Strip { from: at(77, 28), to: at(82, 53), width: 400 },
    ],
    wind: Wind { speed: 250, from: 250 },
    tank: 6,
  }
}

// The rows meet a slanting edge, so the two nozzles switch at different times.
fn wedge_with_well() -> Plan {
  Plan {
    ..Plan.blank(),
    outline: [at(9, 47), at(87, 41), at(58, 9), at(16, 13)],
    strips: [Strip { from: at(42, 29), to: at(42, 29), width: 600 }],
    wind: Wind { speed: 200, from: 20 },
    tank: 5,
  }
}

fn two_rows() -> Plan {
  Plan {
    ..Plan.blank(),
    outline: [at(22, 20), at(70, 20), at(70, 36), at(22, 36)],
    strips: [Strip { from: at(73, 12), to: at(73, 44), width: 300 }],
    boom: Boom { swath: 800, height: 200 },
    wind: Wind { speed: 100, from: 270 },
  }
}
