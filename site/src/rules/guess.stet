// What a line claims about each cell, and how many of those claims are right.
import ./drainage { Drainage }
import ./grid { Cell, Grid }
import ./point { Point, center_of, far_edge, per_cell }
import ./terrain { Sea }

data Segment { from: Point, to: Point }

// The sea that the line gives each cell to.
pub fn sides(grid: Grid, line: [Point]) -> List<Sea> {
  require line.size > 0
  claim result.size == grid.cell_count()
  claim every cell in 0..result.size { result[cell] == side_of(line, center_of(grid, cell)) }

  // Only a few segments pass through each row, so those are picked out first.
  border = segments(line)
  by_row = List.filled_by(grid.rows, row => {
    border.filter(segment => segment.spans(row * per_cell + per_cell / 2))
  })

  List.filled_by(grid.cell_count(), cell => {
    center = center_of(grid, cell)
    crossings = by_row[grid.row_of(cell)].count(segment => segment.is_west_of(center))
    if crossings % 2 == 0 { Sea.west } else { :east }
  })
}

// Walk due east from the western edge, and you change sides each time that you cross the line.
pub spec fn side_of(line: [Point], point: Point) -> Sea {
  crossings = segments(line).count(it => it.spans(point.y) and it.is_west_of(point))
  if crossings % 2 == 0 { :west } else { :east }
}

// A line that stops short goes on due north from its first point, and due south from its last.
fn segments(line: [Point]) -> List<Segment> {
  require line.size > 0

  List.filled_by(line.size + 1, i => Segment { from: corner(line, i - 1), to: corner(line, i) })
}

fn corner(line: [Point], index: Int) -> Point {
  require line.size > 0

  if index < 0 { return Point { x: line[0].x, y: 0 } }
  if index >= line.size { return Point { x: line[line.size - 1].x, y: far_edge } }
  line[index]
}

// A segment includes its northern end and not its southern one, so a corner isn't counted twice.
fn Segment.spans(self, y: Int) -> Bool { (@from.y <= y) != (@to.y <= y) }

fn Segment.is_west_of(self, point: Point) -> Bool {
  (north, south) = if @from.y < @to.y { (@from, @to) } else { (@to, @from) }
  (point.x - north.x) * (south.y - north.y) > (point.y - north.y) * (south.x - north.x)
}

// The number of land cells that were given to the sea where their rain ends up.
pub fn score(drainage: Drainage, guess: [Sea]) -> Size {
  require guess.size == drainage.flows.size
  claim result == range_list(0, guess.size).count(cell => {
    drainage.terrain.is_land(cell) and guess[cell] == drainage.sea_of(cell)
  })

  var right: Size = 0
  for cell, side in guess {
    if drainage.terrain.is_land(cell) and side == drainage.sea_of(cell) { right += 1 }
  }

  right
}

// However the line wanders, it never takes from a sea what lies wholly on that sea's side of it.
pub proof fn keeps_the_far_sides(line: [Point], point: Point) {
  require line.size > 0 and point.y < far_edge
  claim if every it in line { point.x < it.x } { side_of(line, point) == :west }
  claim if every it in line { point.x > it.x } { side_of(line, point) == :east }

  crosses_each_row(line, point.y, line.size + 1)
  prove every it in segments(line) {
    if it.spans(point.y) and point.x > it.from.x and point.x > it.to.x { it.is_west_of(point) }
  }

  prove every it in segments(line) {
    if it.spans(point.y) and point.x < it.from.x and point.x < it.to.x { not it.is_west_of(point) }
  }
}

// The line has crossed a row an odd number of times whenever it's south of that row.
proof fn crosses_each_row(line: [Point], y: Int, count: Int) {
  require line.size > 0 and y >= 0 and 0 <= count <= line.size + 1
  claim segments(line)[..count].count(it => it.spans(y)) % 2 == Int(corner(line, count - 1).y > y)

  if count > 0 { crosses_each_row(line, y, count - 1) }
}
