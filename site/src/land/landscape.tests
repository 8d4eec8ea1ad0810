import fnv
import ../rules/sketch { sketch }

test "a map has a sea on either side, and each drains a fair share of the land" {
  drainage =
    landscape(MapId { country: each(:sierra, :highlands, :lakeland), number: each(1, 99_999) })
  terrain = drainage.terrain
  for row in 0..sheet.rows {
    expect terrain.seas[sheet.cell_at(0, row)] == :west
    expect terrain.seas[sheet.cell_at(sheet.columns - 1, row)] == :east
  }

  land = terrain.land_count()
  western = drainage.order.count(cell => terrain.is_land(cell) and drainage.sea_of(cell) == :west)
  expect land > 12_000 and land / 5 < western < land * 4 / 5
}

test "a map's name decides it" {
  id = MapId { country: :sierra, number: 7 }
  expect landscape(id) == landscape(id)
  expect landscape(id) != landscape(MapId { ..id, number: 8 })
}

// A hash of every cell's height, its sea and where its rain goes next.
fn fingerprint(country: Country, number: atlas.MapNumber) -> u32 {
  drainage = landscape(MapId { country, number })
  var cells = ""
  for cell, flow in drainage.flows {
    kind = drainage.terrain.seas[cell]?.name else "land"
    cells.add("{drainage.terrain.heights[cell]} {kind} {flow.next}\n")
  }

  fnv.hash_32(cells)
}

// Links have been shared and rounds saved under these names, so don't record new numbers here. A
// different kind of landscape needs a new name.
test fingerprint {
  :sierra, 1         => 482494999
  :sierra, 42        => 525927254
  :sierra, 777       => 1668053967
  :sierra, 99_999    => 2077337112
  :highlands, 1      => 4092307218
  :highlands, 42     => 421013531
  :highlands, 4096   => 3507672464
  :highlands, 99_999 => 2811592135
  :lakeland, 1       => 2575805538
  :lakeland, 42      => 2921754753
  :lakeland, 31_415  => 821146246
  :lakeland, 99_999  => 2222044078
}

expect catchments(drain(sketch(["W 2 5 9 4 E"]))) == [2, 2, 1, 1, 2, 2]
