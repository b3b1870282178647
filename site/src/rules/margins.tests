const usual_lag = Lag { opening: 12, closing: 8 }

fn winds_around(speed: Int, from: Int, margins: Margins) -> List<(Int, Int)> {
  Range { wind: Wind { speed, from }, lag: usual_lag, margins }.winds()
    .map(wind => (Int(wind.speed), Int(wind.from)))
}

test "with no margins, the range has just the set wind and lags" (wind: SetWind, lag: SetLag) {
  range = Range { wind, lag, margins: Margins {} }
  expect range.winds() == [wind] and range.shortest_lag() == lag and range.longest_lag() == lag
}

test "the range has every speed with every direction, and wraps round north" {
  expect winds_around(300, 355, Margins { speed_steps: 1, turn_steps: 1 }) == [
    (290, 350), (290, 355), (290, 0), (300, 350), (300, 355), (300, 0), (310, 350), (310, 355),
    (310, 0),
  ]
  expect winds_around(300, 0, Margins { turn_steps: 1 }) == [(300, 355), (300, 0), (300, 5)]
}

test "a speed stops at zero, even from between two steps, and may pass its slider's top" {
  expect winds_around(10, 90, Margins { speed_steps: 2 }).map(it => it.0) == [0, 10, 20, 30]
  expect winds_around(15, 90, Margins { speed_steps: 3 }).map(it => it.0) == [0, 5, 15, 25, 35, 45]
  expect winds_around(800, 90, Margins { speed_steps: 30 }).last() == (1100, 90)
}

test "a lag stops at zero, and may pass its slider's top" {
  range = Range {
    wind: Wind { speed: 0, from: 0 },
    lag: Lag { opening: 2, closing: 30 },
    margins: Margins { lag_steps: 6 },
  }

  expect range.shortest_lag() == Lag { opening: 0, closing: 24 }
  expect range.longest_lag() == Lag { opening: 8, closing: 36 }
  expect range.wettest_lag() == Lag { opening: 0, closing: 36 }
}
