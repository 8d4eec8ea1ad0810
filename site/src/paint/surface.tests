test "the surface passes through each cell's value at the cell's center" {
  surface = Surface(Grid { columns: 3, rows: 2 }, [1.0, 5.0, 2.0, 7.0, 0.0, 4.0], 5)
  expect surface.at(2, 2) == 1.0 and surface.at(7, 2) == 5.0 and surface.at(12, 7) == 4.0
}

test "a steady slope stays steady between the cells" {
  surface = Surface(Grid { columns: 4, rows: 1 }, [0.0, 10.0, 20.0, 30.0], 5)
  expect surface.at(9, 0).is_near(14.0, 0.001)
  expect surface.rise_east(9, 2).is_near(2.0, 0.001) and surface.rise_south(9, 2).abs() < 0.001
}
