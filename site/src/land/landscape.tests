import ../rules/sketch { sketch }

test "a map has a sea on either side, and each drains a fair share of the land" {
  drainage =
    landscape(MapId { country: each(:sierra, :highlands, :lakeland), number: each(1, 99_999) })
  terrain = drainage.terrain
  for row in 0..sheet.rows {
    expect terrain.seas[sheet.cell_at(0, row)] == :west
    expect terrain.seas[sheet.cell_at(sheet.columns - 1, row)] == :east
  }

  land = terrain.land_count()
  western = drainage.order.count(cell => terrain.is_land(cell) and drainage.sea_of(cell) == :west)
  expect land > 12_000 and land / 5 < western < land * 4 / 5
}

test "a map's name decides it" {
  id = MapId { country: :sierra, number: 7 }
  expect landscape(id) == landscape(id)
  expect landscape(id) != landscape(MapId { ..id, number: 8 })
}

expect catchments(drain(sketch(["W 2 5 9 4 E"]))) == [2, 2, 1, 1, 2, 2]
