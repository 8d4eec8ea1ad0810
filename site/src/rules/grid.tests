const grid = Grid { columns: 4, rows: 3 }

expect grid.neighbors(5) == [0, 1, 2, 4, 6, 8, 9, 10]

test "neighbors don't wrap round the map's edges" {
  expect grid.neighbors(0) == [1, 4, 5]
  expect grid.neighbors(7) == [2, 3, 6, 10, 11]
  expect grid.neighbors(8) == [4, 5, 9]
}

expect grid.is_diagonal(5, 0) and not grid.is_diagonal(5, 1) and not grid.is_diagonal(5, 4)
