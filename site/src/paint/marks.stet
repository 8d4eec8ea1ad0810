// Paints the player's line, and the land that it gives to each sea.
import browser
import math { tau }
import ../land/journey { is_lake }
import ../rules/drainage { Drainage }
import ../rules/guess
import ../rules/point { Point }
import ../rules/terrain { Sea }
import ../rules/tracing
import ./pen { Pen, map_height, map_width, wash, wash_color }

const ink = "#1b1f2a"
const halo = "rgb(255 255 255 / 0.9)"

pub fn paint_guess(pen: Pen, drainage: Drainage, line: [Point]) {
  pen.clear_rect(0, 0, map_width, map_height)
  if line.is_empty() { return }
  grid = drainage.terrain.grid
  tint_sides(pen, drainage, guess.sides(grid, line))
  paint_line(pen, line)
  (first, last) = (line[0], line[line.size - 1])
  if not tracing.is_at_north(first) { paint_loose_end(pen, first) }
  if not tracing.is_at_south(grid, last) { paint_loose_end(pen, last) }
}

// Lakes are left clear, since orange would turn them gray.
pub fn tint_sides(pen: Pen, drainage: Drainage, sides: [Sea]) {
  wash(pen, cell => {
    [red, green, blue] = wash_color(sides[cell])
    is_dry = drainage.terrain.is_land(cell) and not is_lake(drainage, cell)
    [red, green, blue, if is_dry { 40 } else { 0 }]
  })
}

// The parts that run on from the line's ends to the map's edges are dashed.
pub fn paint_line(pen: Pen, line: [Point], weight: F64 = 1.0) {
  (first, last) = (line[0], line[line.size - 1])
  pen.set_line_dash([14, 24])
  stroke_through(pen, [first, Point { ..first, y: 0 }], weight)
  stroke_through(pen, [last, Point { ..last, y: map_height }], weight)
  pen.set_line_dash(List<Int>())
  stroke_through(pen, line, weight)
}

fn stroke_through(pen: Pen, points: [Point], weight: F64) {
  pen.begin_path()
  for point in points { pen.line_to(point.x, point.y) }
  outline(pen, weight)
}

fn paint_loose_end(pen: Pen, end: Point) {
  pen.begin_path()
  pen.arc(end.x, end.y, 16, 0, tau)
  pen.fill_style = "white"
  pen.fill()
  outline(pen, 1.0)
}

fn outline(pen: Pen, weight: F64) {
  pen.stroke_style = halo
  pen.line_width = 15.0 * weight
  pen.stroke()
  pen.stroke_style = ink
  pen.line_width = 7.0 * weight
  pen.stroke()
}
