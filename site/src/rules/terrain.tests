import ./sketch { sketch }

test "only the cells that aren't sea are land" {
  terrain = sketch(["W 3 9 E", "W W 2 E"])
  expect terrain.land_count() == 3
  expect terrain.is_land(1) and not terrain.is_land(5) and not terrain.is_land(8)
}
