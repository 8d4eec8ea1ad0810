// Places on the map. They're whole numbers, so that a cell's side of a line is never in doubt.
import json { Json }
import vectors { Vec2 }
import ./grid { Cell, Grid }

pub const per_cell = 16
pub const far_edge = 1000 * per_cell

pub type Coordinate = Int where 0 <= it <= far_edge
pub data Point { x: Coordinate, y: Coordinate }
pub Point is Json

pub fn Point.distance_squared(self, other: Point) -> Int {
  (@x - other.x) * (@x - other.x) + (@y - other.y) * (@y - other.y)
}

pub fn Point.is_within(self, distance: Int, other: Point) -> Bool {
  @distance_squared(other) <= distance * distance
}

pub fn Point.distance(self, other: Point) -> F64 { F64(@distance_squared(other)).sqrt() }

// The distance to the nearest place on a straight leg, which may be between its ends.
pub fn Point.distance_to_leg(self, from: Point, to: Point) -> F64 {
  if from == to { return @distance(from) }
  (leg, offset) = (from.way_to(to), from.way_to(self))
  share = (offset.dot(leg) / leg.length_squared()).clamp(0.0, 1.0)
  (offset - leg * share).length()
}

fn Point.way_to(self, other: Point) -> Vec2<F64> {
  Vec2 { x: F64(other.x - @x), y: F64(other.y - @y) }
}

pub fn center_of(grid: Grid, cell: Cell) -> Point {
  require cell < grid.cell_count()
  claim 2 * result.x == (2 * grid.column_of(cell) + 1) * per_cell
  claim 2 * result.y == (2 * grid.row_of(cell) + 1) * per_cell

  Point {
    x: grid.column_of(cell) * per_cell + per_cell / 2,
    y: grid.row_of(cell) * per_cell + per_cell / 2,
  }
}

// The north-west and south-east corners of the smallest box that holds these cells.
pub fn bounds(grid: Grid, cells: [Cell]) -> (Point, Point) {
  columns = cells.map(cell => grid.column_of(cell)).sorted()
  rows = cells.map(cell => grid.row_of(cell)).sorted()
  last = cells.size - 1
  (
    Point { x: columns[0] * per_cell, y: rows[0] * per_cell },
    Point { x: (columns[last] + 1) * per_cell, y: (rows[last] + 1) * per_cell },
  )
}

// A point beyond the map's edge counts as being in the nearest cell.
pub fn cell_under(grid: Grid, point: Point) -> Cell {
  spec west = grid.column_of(result) * per_cell
  spec north = grid.row_of(result) * per_cell
  claim result < grid.cell_count()
  claim west <= min(point.x, grid.columns * per_cell - 1) < west + per_cell
  claim north <= min(point.y, grid.rows * per_cell - 1) < north + per_cell

  grid.cell_at(min(point.x / per_cell, grid.columns - 1), min(point.y / per_cell, grid.rows - 1))
}

pub proof fn center_is_in_its_cell(grid: Grid, cell: Cell) {
  require cell < grid.cell_count()
  claim cell_under(grid, center_of(grid, cell)) == cell
}
