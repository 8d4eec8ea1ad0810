import ./flood { drain }
import ./sketch { sketch }

fn ridge() -> Drainage { drain(sketch(["W 2 5 9 4 E"])) }

test "each drop waits its turn, and then moves a cell at each tick" {
  var storm = Storm(ridge(), List.filled(6, Sea.west), [0, 0, 0, 2, 1, 0])
  var seen = List<List<Cell>>()
  while not storm.is_over() {
    storm.advance()
    seen.push(storm.drops.map(drop => drop.cell))
  }

  expect seen == [[0, 1, 3, 4], [0, 0, 3, 5], [0, 0, 4, 5], [0, 0, 5, 5]]
}

test "a drop remembers the cell that it came from, even out at sea" {
  var storm = Storm(ridge(), List.filled(6, Sea.west), [0, 0, 0, 2, 1, 0])
  var seen = List<List<Cell>>()
  for _ in 0..5 {
    storm.advance()
    seen.push(storm.drops.map(drop => drop.previous))
  }

  expect seen == [[1, 2, 3, 4], [1, 1, 3, 4], [1, 1, 3, 4], [1, 1, 4, 4], [1, 1, 4, 4]]
}

test "a drop is counted when it reaches the sea" {
  var storm = Storm(ridge(), [:west, :west, :west, :west, :east, :east], List.filled(6, 0))
  expect storm.tally() == Tally { right: 0, wrong: 0 }
  storm.advance()
  expect storm.tally() == Tally { right: 2, wrong: 0 }
  storm.advance()
  expect storm.tally() == Tally { right: 3, wrong: 1 } and storm.is_over()
}
