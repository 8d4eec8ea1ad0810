import ../land/atlas { MapId, sheet }
import ../land/landscape { landscape }
import ../rules/flood { drain }
import ../rules/terrain { Height }

// A map whose only sea is its first column.
fn shaped(meters_at: fn(Int, Int) -> Int) -> Terrain {
  count = sheet.cell_count()
  heights: List<Height> = List.filled_by(count, cell => meters_at(cell % 160, cell / 160) * meter)
  seas = List.filled_by(count, cell => if cell % 160 == 0 { some(Sea.west) } else { none })
  Terrain { grid: sheet, heights, seas }
}

test "a lesser peak is left out if it's close to a greater one" {
  terrain = shaped((x, y) => match (x, y) {
    (30, 30) => 900
    (40, 30) => 1000
    (100, 80) => 800
    else => 10
  })

  expect summits(terrain) == [30 * 160 + 40, 80 * 160 + 100]
}

test "a contour's label is on that contour, and lies along it" {
  labels = contour_labels(drain(shaped((x, y) => 10 * (x + y))), 500, [])
  expect labels.size > 5
  for label in labels {
    expect label.meters == 10 * (label.cell % 160 + label.cell / 160)
    expect label.degrees.is_near(-45.0, 0.01)
  }
}

test "a sea's name is over that sea" {
  terrain = landscape(MapId { country: :sierra, number: each(1, 2, 3) }).terrain
  expect terrain.seas[sheet.cell_at(5, roomiest_row(terrain, :west))] == :west
  expect terrain.seas[sheet.cell_at(154, roomiest_row(terrain, :east))] == :east
}

test "a patch's letter goes in its broadest part" {
  // This is a square of nine cells, with a long tail to the east.
  cells: List<Cell> = [11, 12, 13, 21, 22, 23, 31, 32, 33, 34, 35, 36, 37, 38, 39]
  expect heart_of(Grid { columns: 10, rows: 5 }, cells) == 22
}

test "a patch's letter is always on the patch" (is_in: [Bool; 30]) {
  cells = List<Cell>.filled_by(30, cell => cell).filter(cell => is_in[cell])
  expect cells.is_empty() or cells.has(heart_of(Grid { columns: 6, rows: 5 }, cells))
}
