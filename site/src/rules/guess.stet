// What a line claims about each cell, and how many of those claims are right.
import ./drainage { Drainage }
import ./grid { Grid }
import ./point { Point, center_of, far_edge, per_cell }
import ./side { side_of }
import ./terrain { Sea }

data Segment { from: Point, to: Point }

// The sea that the line gives each cell to.
pub fn sides(grid: Grid, line: [Point]) -> List<Sea> {
  require line.size > 0
  claim never panics
  claim result.size == grid.cell_count()
  claim every cell in 0..result.size { result[cell] == side_of(line, center_of(grid, cell)) }

  // Only a few segments pass through each row, so those are picked out first.
  border = segments(line)
  by_row = List.filled_by(grid.rows, row => {
    border.filter(segment => segment.spans(row * per_cell + per_cell / 2))
  })

  List.filled_by(grid.cell_count(), cell => {
    center = center_of(grid, cell)
    crossings = by_row[grid.row_of(cell)].count(segment => segment.is_west_of(center))
    if crossings % 2 == 0 { Sea.west } else { :east }
  })
}

// A line that stops short goes on due north from its first point, and due south from its last.
fn segments(line: [Point]) -> List<Segment> {
  require line.size > 0

  List.filled_by(line.size + 1, i => Segment { from: corner(line, i - 1), to: corner(line, i) })
}

fn corner(line: [Point], index: Int) -> Point {
  require line.size > 0

  if index < 0 { return Point { x: line[0].x, y: 0 } }
  if index >= line.size { return Point { x: line[line.size - 1].x, y: far_edge } }
  line[index]
}

// A segment includes its northern end and not its southern one, so a corner isn't counted twice.
fn Segment.spans(self, y: Int) -> Bool { (@from.y <= y) != (@to.y <= y) }

fn Segment.is_west_of(self, point: Point) -> Bool {
  (north, south) = if @from.y < @to.y { (@from, @to) } else { (@to, @from) }
  (point.x - north.x) * (south.y - north.y) > (point.y - north.y) * (south.x - north.x)
}

// The number of land cells that were given to the sea where their rain ends up.
pub fn score(drainage: Drainage, guess: [Sea]) -> Size {
  require guess.size == drainage.flows.size
  claim result == range_list(0, guess.size).count(cell => {
    drainage.terrain.is_land(cell) and guess[cell] == drainage.sea_of(cell)
  })

  var right: Size = 0
  for cell, side in guess {
    if drainage.terrain.is_land(cell) and side == drainage.sea_of(cell) { right += 1 }
  }

  right
}
