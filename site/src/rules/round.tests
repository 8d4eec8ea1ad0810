import ./sketch { sketch }

fn strip() -> Terrain { sketch(["W 1 2 3 4 5 6 E"]) }

test "a drop isn't spent on the sea, or twice on one cell" {
  var round = Round()
  for cell in [0, 3, 3, 7] { round.spend_drop(strip(), cell) }
  expect round.test_drops == [3] and round.drops_left() == 4
  expect round.refusal(strip(), 0) == :in_the_sea
  expect round.refusal(strip(), 3) == :already_tested
}

test "there are five drops" {
  var round = Round()
  for cell in 1..=6 { round.spend_drop(strip(), cell) }
  expect round.test_drops == [1, 2, 3, 4, 5] and round.refusal(strip(), 6) == :none_left
}

test "the storm needs a line, and ends the round" {
  var round = Round()
  round.call_storm()
  expect not round.is_over
  round.redraw([Point { x: 5, y: 5 }])
  round.call_storm()
  round.redraw([])
  round.spend_drop(strip(), 1)
  expect round == Round { line: [Point { x: 5, y: 5 }], is_over: true }
}

test "trying again keeps the line, and a cell can be tested afresh" {
  var round = Round { line: [Point { x: 5, y: 5 }], test_drops: [1, 2, 3, 4, 5], is_over: true }
  round.try_again()
  round.spend_drop(strip(), 1)
  expect round == Round { line: [Point { x: 5, y: 5 }], test_drops: [1] }
}
