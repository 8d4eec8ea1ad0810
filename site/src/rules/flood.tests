import ./grid { Grid }
import ./sketch { sketch }
import ./terrain { Sea }

test "rain runs away from a ridge on both sides" {
  drainage = drain(sketch(["W 2 5 9 4 E"]))
  expect drainage.route(2) == [2, 1, 0]
  expect drainage.route(3) == [3, 4, 5]
  expect drainage.sea_of(2) == :west and drainage.sea_of(3) == :east
}

test "a hollow spills at its lowest edge, though the other sea is nearer" {
  drainage = drain(sketch(["W 8 1 2 3 7 6 5 E"]))
  expect drainage.route(2) == [2, 3, 4, 5, 6, 7, 8]
  expect List.filled_by(9, cell => drainage.depth(cell)) == [0, 0, 6, 5, 4, 0, 0, 0, 0]
}

test "a hollow spills into a lower one, which spills in its turn" {
  drainage = drain(sketch(["W 4 1 6 2 7 E"]))
  expect drainage.route(4) == [4, 3, 2, 1, 0]
  expect drainage.depth(4) == 4 and drainage.depth(2) == 3
}

test "a hollow can spill across a corner" {
  drainage = drain(sketch(["W 9 9 9 E", "W 9 1 9 E", "W 9 9 4 E"]))
  expect drainage.route(7)[..2] == [7, 13] and drainage.sea_of(7) == :east
}

test "a diagonal step has to fall further to be as steep" {
  expect drain(sketch(["W 30 30 7 E", "W 10 20 30 E"])).flows[7].next == 6
  expect drain(sketch(["W 30 30 5 E", "W 10 20 30 E"])).flows[7].next == 3
}

test "rain crosses a level plain to the nearer sea" {
  drainage = drain(sketch(["W 3 3 3 3 3 3 E"]))
  expect drainage.route(3) == [3, 2, 1, 0] and drainage.route(4) == [4, 5, 6, 7]
}

test "rain that has a way down takes the steepest" (heights: [u8; 30]) {
  grid = Grid { columns: 6, rows: 5 }
  seas = List.filled_by(30, cell => match cell % 6 {
    0 => some(Sea.west)
    5 => some(Sea.east)
    else => none
  })

  drainage = drain(Terrain { grid, heights: heights.map(height => Int(height)), seas })
  for cell, flow in drainage.flows {
    if seas[cell] is not none { continue }
    slopes = grid.neighbors(cell).map(other => slope(drainage, cell, other))
    expect slope(drainage, cell, flow.next).is_near(slopes.max() else 0.0, 0.02)
  }

  expect drainage.order.sorted() == List.filled_by(30, cell => cell)
  for rank, cell in drainage.order { expect drainage.flows[cell].rank == rank }
}

fn slope(drainage: Drainage, from: Cell, to: Cell) -> F64 {
  across = F64(from % 6 - to % 6)
  down = F64(from / 6 - to / 6)
  F64(drainage.flows[from].level - drainage.flows[to].level) / across.hypot(down)
}
