fn is_double(first: Spot, second: Spot, pause: F64 = 0.0) -> Bool {
  Tap { spot: second, time: 1000.0 + pause }.repeats(Tap { spot: first, time: 1000.0 })
}

test "a double tap takes at most half a second" {
  for spot in [Spot.on_screen(30.0, 40.0), Spot.at_crosshair(7)] {
    expect is_double(spot, spot, pause: 500.0) and not is_double(spot, spot, pause: 501.0)
  }
}

test "the same spot is within 20 pixels for a pointer, and the same cell for Enter" {
  expect is_double(:on_screen(30.0, 40.0), :on_screen(42.0, 24.0))
  expect not is_double(:on_screen(30.0, 40.0), :on_screen(42.0, 23.0))
  expect not is_double(:at_crosshair(7), :at_crosshair(8))
}
