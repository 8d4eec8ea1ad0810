// The map is a grid of square cells, numbered row by row from the north-west corner.

pub type Cell = Size

pub data Grid { columns: Size, rows: Size } where 1 <= columns <= 1000 and 1 <= rows <= 1000

pub fn Grid.cell_count(self) -> Size { @columns * @rows }
pub fn Grid.column_of(self, cell: Cell) -> Size { cell % @columns }
pub fn Grid.row_of(self, cell: Cell) -> Size { cell / @columns }

pub fn Grid.cell_at(self, column: Int, row: Int) -> Cell {
  require 0 <= column < @columns and 0 <= row < @rows
  claim result < @cell_count() and @column_of(result) == column and @row_of(result) == row

  row * @columns + column
}

// Two cells touch if they share an edge or a corner.
pub fn Grid.touches(self, a: Cell, b: Cell) -> Bool {
  a != b
    and a < @cell_count()
    and b < @cell_count()
    and -1 <= @column_of(a) - @column_of(b) <= 1
    and -1 <= @row_of(a) - @row_of(b) <= 1
}

pub fn Grid.is_diagonal(self, a: Cell, b: Cell) -> Bool {
  @column_of(a) != @column_of(b) and @row_of(a) != @row_of(b)
}

pub fn Grid.neighbors(self, cell: Cell) -> List<Cell> {
  require cell < @cell_count()
  claim every other in result { @touches(cell, other) }
  claim every other: Cell {
    if @touches(cell, other) { result.has(other) }
  }

  (column, row) = (@column_of(cell), @row_of(cell))
  var found = List<Cell>()
  for y in max(row - 1, 0)..min(row + 2, @rows) {
    for x in max(column - 1, 0)..min(column + 2, @columns) {
      invariant every other: Cell {
        if @touches(cell, other) and (@row_of(other), @column_of(other)) < (y, x) {
          found.has(other)
        }
      }

      if x != column or y != row { found.push(@cell_at(x, y)) }
    }
  }

  found
}
