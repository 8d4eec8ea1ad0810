// Paints the player's line and the true divide. Every size is divided by the zoom, so that it stays
// the same on screen.
import browser
import math { tau }
import ../land/atlas { map_height, sheet }
import ../rules/point { Point }
import ../rules/tracing
import ./pen { Pen }

const ink = "#1b1f2a"
const halo = "rgb(255 255 255 / 0.9)"

// The parts that run on from the line's ends to the map's edges are dashed.
pub fn paint_line(pen: Pen, line: [Point], zoom: F64, weight: F64 = 1.0) {
  (first, last) = (line[0], line[line.size - 1])
  pen.set_line_dash([14.0 / zoom, 24.0 / zoom])
  stroke_through(pen, [first, Point { ..first, y: 0 }], weight / zoom)
  stroke_through(pen, [last, Point { ..last, y: map_height }], weight / zoom)
  pen.set_line_dash(List<Int>())
  stroke_through(pen, line, weight / zoom)
}

fn stroke_through(pen: Pen, points: [Point], weight: F64) {
  pen.begin_path()
  for point in points { pen.line_to(point.x, point.y) }
  outline(pen, weight)
}

pub fn paint_loose_ends(pen: Pen, line: [Point], zoom: F64) {
  (first, last) = (line[0], line[line.size - 1])
  if not tracing.is_at_north(first) { paint_ring(pen, first, zoom) }
  if not tracing.is_at_south(sheet, last) { paint_ring(pen, last, zoom) }
}

fn paint_ring(pen: Pen, end: Point, zoom: F64) {
  pen.begin_path()
  pen.arc(end.x, end.y, 16.0 / zoom, 0, tau)
  pen.fill_style = "white"
  pen.fill()
  outline(pen, 1.0 / zoom)
}

fn outline(pen: Pen, weight: F64) {
  pen.stroke_style = halo
  pen.line_width = 15.0 * weight
  pen.stroke()
  pen.stroke_style = ink
  pen.line_width = 7.0 * weight
  pen.stroke()
}

pub fn paint_divide(pen: Pen, divide: [(Point, Point)], zoom: F64) {
  pen.begin_path()
  for (from, to) in divide {
    pen.move_to(from.x, from.y)
    pen.line_to(to.x, to.y)
  }

  pen.stroke_style = "#3a2a00"
  pen.line_width = 13.0 / zoom
  pen.stroke()
  pen.stroke_style = "#ffd83d"
  pen.line_width = 8.0 / zoom
  pen.stroke()
}
