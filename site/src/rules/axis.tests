import ./curve { Key }
import ./flight { fly }
import ./samples { one_pass }

fn pass_at(speed: Int) -> Flight { fly(one_pass().route, [Key { at: 0, value: speed }], 0) }

test "a window is moved and resized to fit the flight" {
  expect fitted_window(250, 100, 280) == Span { from: 180, to: 280 }
  expect fitted_window(-5, 1, 280) == Span { from: 0, to: 60 }
  expect fitted_window(9, 999, 0) == Span { from: 0, to: 1 }
}

test "ticks and distances are placed within the window" {
  axis = Axis { flight: pass_at(600), held: none, window: Span { from: 50, to: 150 } }
  expect axis.place_of_tick(75) == 25.0 and axis.place_of(3000) == 50.0
  expect axis.along_under(50.0) == 3000 and axis.along_under(900.0) == 8400
  expect axis.ruler_ticks() == [60, 80, 100, 120, 140]
}

test "while an earlier flight is held, each place on the path stays where it was" {
  axis = Axis { flight: pass_at(300), held: pass_at(600), window: Span { from: 0, to: 200 } }
  expect axis.place_of(3000) == 50.0 and axis.along_under(50.0) == 3000
  expect axis.place_of_tick(200) == 50.0
}
