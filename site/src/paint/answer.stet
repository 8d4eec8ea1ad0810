// Paints what the storm found: each sea's rivers, and the cells that were misplaced.
import browser
import ../land/atlas { map_height, map_width }
import ../land/landscape { catchments }
import ../land/readings { is_lake }
import ../rules/drainage { Drainage }
import ../rules/guess
import ../rules/point { Point, center_of, per_cell }
import ./marks
import ./pen { Pen, wash_color }

// A stream is drawn once it drains this many cells.
const smallest_stream = 14

const lake_dot = per_cell / 3

pub fn paint_answer(pen: Pen, drainage: Drainage, line: [Point]) {
  pen.clear_rect(0, 0, map_width, map_height)
  marks.tint_sides(pen, drainage, drainage.flows.map(flow => flow.sea))
  paint_mistakes(pen, drainage, line)
  paint_rivers(pen, drainage)
}

// A lake would vanish under the pink, so each of its cells only gets a dot in the corner.
fn paint_mistakes(pen: Pen, drainage: Drainage, line: [Point]) {
  grid = drainage.terrain.grid
  pen.begin_path()
  for cell, side in guess.sides(grid, line) {
    if drainage.terrain.is_land(cell) and side != drainage.sea_of(cell) {
      size = if is_lake(drainage, cell) { lake_dot } else { per_cell }
      pen.rect(grid.column_of(cell) * per_cell, grid.row_of(cell) * per_cell, size, size)
    }
  }

  pen.fill_style = "rgb(214 16 110 / 0.55)"
  pen.fill()
}

// Each cell's piece of river is a curve from the edge where it leaves that cell to the edge where
// it leaves the next, so the pieces join smoothly.
fn paint_rivers(pen: Pen, drainage: Drainage) {
  grid = drainage.terrain.grid
  for cell, area in catchments(drainage) {
    if area < smallest_stream or not drainage.terrain.is_land(cell) { continue }
    next = drainage.flows[cell].next
    (from, turn) = (center_of(grid, cell), center_of(grid, next))
    to = center_of(grid, drainage.flows[next].next)
    [red, green, blue] = wash_color(drainage.sea_of(cell))
    pen.stroke_style = "rgb({Int(red) * 7 / 8} {Int(green) * 7 / 8} {Int(blue) * 7 / 8})"
    pen.line_width = 0.85 * F64(area).pow(0.33)
    pen.begin_path()
    pen.move_to((from.x + turn.x) / 2, (from.y + turn.y) / 2)
    pen.quadratic_curve_to(turn.x, turn.y, (turn.x + to.x) / 2, (turn.y + to.y) / 2)
    pen.stroke()
  }
}
