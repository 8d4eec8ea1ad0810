// Where the true divide runs, for drawing.
import ../rules/drainage { Drainage }
import ../rules/grid { Cell }
import ../rules/point { Point, center_of }

// Returns short strokes that together separate the two seas' cells. Each lies in a square whose
// corners are four cells' centers, and joins the middles of the sides whose two ends differ.
pub fn true_divide(drainage: Drainage) -> List<(Point, Point)> {
  grid = drainage.terrain.grid
  var strokes = List<(Point, Point)>()
  for row in 1..grid.rows {
    for column in 1..grid.columns {
      square = corners(drainage, column, row)
      for ends in crossings(drainage, square).chunks(2) { strokes.push((ends[0], ends[1])) }
    }
  }

  strokes
}

// Goes round the square whose south-east corner is this cell. Where the seas alternate, the strokes
// cut off the second and fourth corners, so it starts where they won't cut across a stream.
fn corners(drainage: Drainage, column: Int, row: Int) -> [Cell; 4] {
  grid = drainage.terrain.grid
  (a, b) = (grid.cell_at(column - 1, row - 1), grid.cell_at(column, row - 1))
  (d, c) = (grid.cell_at(column - 1, row), grid.cell_at(column, row))
  if drainage.flows[b].next == d or drainage.flows[d].next == b {
    [b, c, d, a]
  } else {
    [a, b, c, d]
  }
}

// Going once round a square changes seas an even number of times.
fn crossings(drainage: Drainage, square: [Cell; 4]) -> List<Point> {
  var found = List<Point>()
  for i, from in square {
    to = square[(i + 1) % 4]
    if drainage.sea_of(from) == drainage.sea_of(to) { continue }
    (a, b) = (center_of(drainage.terrain.grid, from), center_of(drainage.terrain.grid, to))
    found.push(Point { x: (a.x + b.x) / 2, y: (a.y + b.y) / 2 })
  }

  found
}
