import ./flood { drain }
import ./sketch { sketch }

const twelve_cells = Grid { columns: 4, rows: 3 }

// Takes points in cells, and shows the sides as a letter for each cell.
fn drawn(corners: [(F64, F64)]) -> Text {
  line = corners.map(((x, y)) => Point { x: in_units(x), y: in_units(y) })
  letters = sides(twelve_cells, line).map(side => if side == :west { "W" } else { "E" })
  letters.chunks(4).map(row => row.join("")).join(" ")
}

fn in_units(cells: F64) -> Int { (cells * F64(per_cell)).to_int_clamped() }

test "a cell is on the side where its center is" {
  expect drawn([(1.4, 0.0), (1.4, 3.0)]) == "WEEE WEEE WEEE"
  expect drawn([(1.6, 0.0), (1.6, 3.0)]) == "WWEE WWEE WWEE"
  expect drawn([(0.5, 0.0), (3.5, 3.0)]) == "WEEE WWEE WWWE"
}

test "a line that stops short runs straight on to the edges" {
  expect drawn([(3.0, 1.0)]) == "WWWE WWWE WWWE"
  expect drawn([(1.0, 1.0), (3.0, 2.0)]) == "WEEE WWEE WWWE"
}

test "a line may double back" {
  hook = [(1.0, 0.0), (1.0, 2.0), (2.0, 2.0), (2.0, 1.0), (3.0, 1.0), (3.0, 3.0)]
  expect drawn(hook) == "WEEE WEWE WWWE"
}

test "a corner that's level with a row's centers is crossed once" {
  expect drawn([(2.0, 0.0), (1.0, 1.5), (2.0, 3.0)]) == "WWEE WEEE WWEE"
}

test "a loop where the line crosses itself belongs to the other side" {
  curl = [(1.0, 0.0), (1.0, 1.0), (3.0, 1.0), (3.0, 2.0), (2.0, 2.0), (2.0, 0.8), (4.0, 0.8)]
  expect drawn(curl) == "WEEE WWEW WWWW"
}

test "a line that comes back along itself changes nothing" {
  expect drawn([(1.0, 0.0), (1.0, 0.2), (4.0, 2.8), (1.0, 0.2), (1.0, 3.0)]) == "WEEE WEEE WEEE"
}

test "a center that's exactly on the line goes with the land to its west, or else its south" {
  expect drawn([(1.5, 0.0), (1.5, 3.0)]) == "WWEE WWEE WWEE"
  expect drawn([(0.5, 0.5), (2.5, 2.5)]) == "WEEE WWEE WWWE"
  expect drawn([(1.0, 1.5), (3.0, 1.5)]) == "WEEE WWWE WWWE"
  expect drawn([(3.0, 1.5), (1.0, 1.5)]) == "WWWE WEEE WEEE"
}

test "the score counts the land that's on the right side, and no sea" {
  drainage = drain(sketch(["W 2 9 5 E", "W 2 5 9 E"]))
  expect score(drainage, List.filled(10, Sea.west)) == 4
  expect score(drainage, List.filled(10, Sea.east)) == 2
  expect score(drainage, drainage.flows.map(flow => flow.sea)) == 6
}
