// How a stroke of the pencil changes the player's line, which is kept running from north to south.
import ./grid { Grid }
import ./point { Point, per_cell }

// A stroke that ends this near the line is meant to join it.
const join_reach = 4 * per_cell

// A stroke that starts this near a loose end is meant to carry on from there.
const resume_reach = 10 * per_cell

// A drag that comes this near a finished line is meant for it, however short the drag is.
const redraw_reach = 10 * per_cell

// A line that gets this near the map's edge has reached it.
const edge_reach = 2 * per_cell

// A stroke that strays no further than this is a tap from an unsteady hand.
const tap_slack = per_cell

pub fn is_at_north(point: Point) -> Bool { point.y <= edge_reach }

pub fn is_at_south(grid: Grid, point: Point) -> Bool {
  point.y >= grid.rows * per_cell - edge_reach
}

pub fn is_complete(grid: Grid, line: [Point]) -> Bool {
  line.size > 0 and is_at_north(line[0]) and is_at_south(grid, line[line.size - 1])
}

// A stroke carries the line on from a loose end if it can, and otherwise redraws a stretch of it.
pub fn traced(grid: Grid, line: [Point], touched: [Point]) -> List<Point> {
  claim if touched.is_empty() {
    result == line
  } else {
    result.size > 0 and result[0].y <= result[result.size - 1].y
  }

  // No stroke reopens a line that has reached both edges.
  claim if is_complete(grid, line) { is_complete(grid, result) }

  // A tap near a ring is never lost, whichever way it turns: the line then ends there.
  spec is_a_tap = touched.size > 0 and every it in touched { it.is_within(per_cell, touched[0]) }
  claim if is_a_tap and is_near_loose_end(grid, line, touched[0]) {
    result[0] == touched[0] or result[result.size - 1] == touched[0]
  }

  claim never panics

  if touched.is_empty() { return line }
  if is_slip(grid, line, touched) { return southward(line) }
  stroke = if is_tap(touched) { touched[..1] } else { touched }
  if line.is_empty() or is_complete(grid, southward(stroke)) { return filled_in(southward(stroke)) }
  filled_in(southward(extended(grid, line, stroke) else spliced(grid, line, stroke)))
}

fn is_tap(touched: [Point]) -> Bool { touched.all(point => point.is_within(tap_slack, touched[0])) }

// A short drag that's far from a finished line would only pull a spike out of it.
pub fn is_slip(grid: Grid, line: [Point], touched: [Point]) -> Bool {
  if not is_complete(grid, line) or is_tap(touched) or is_complete(grid, southward(touched)) {
    return false
  }

  // Two paths that don't cross are nearest at a corner of one. If they do, the drag's own length
  // reaches the line.
  reach = max(F64(redraw_reach), length_of(touched))
  not has_corner_near(touched, line, reach) and not has_corner_near(line, touched, reach)
}

fn length_of(path: [Point]) -> F64 {
  var length = 0.0
  for i in 1..path.size { length += path[i - 1].distance(path[i]) }
  length
}

fn has_corner_near(path: [Point], other: [Point], reach: F64) -> Bool {
  for i in 1..other.size {
    if path.any(corner => corner.distance_to_leg(other[i - 1], other[i]) <= reach) { return true }
  }

  false
}

spec fn is_near_loose_end(grid: Grid, line: [Point], point: Point) -> Bool {
  if line.is_empty() { return false }
  (north, south) = (line[0], line[line.size - 1])
  (not is_at_north(north) and point.is_within(10 * per_cell, north))
    or (not is_at_south(grid, south) and point.is_within(10 * per_cell, south))
}

fn southward(line: [Point]) -> List<Point> {
  if line[0].y <= line[line.size - 1].y { line } else { line.reversed() }
}

data Extension { gap: Int, line: List<Point> }

// Either end of the stroke may meet either end of the line, and the closest pair wins.
fn extended(grid: Grid, line: [Point], stroke: [Point]) -> List<Point>? {
  var options = List<Extension?>()
  for way in [stroke.list(), stroke.reversed()] {
    if not is_at_south(grid, line[line.size - 1]) { options.push(extension(grid, line, way)) }
    if not is_at_north(line[0]) { options.push(extension(grid, line.reversed(), way)) }
  }

  options.filter_map(option => option).min_by(option => option.gap)?.line
}

// Adds the stroke after the line's last point, unless it starts elsewhere or redraws a stretch.
fn extension(grid: Grid, line: [Point], stroke: [Point]) -> Extension? {
  tip = line.size - 1
  first = stroke[0]
  if comes_back(line, stroke) or doubles_back(grid, line, stroke) { return none }

  // A tap adds a straight leg. A longer stroke replaces what it overlaps.
  start = if stroke.size == 1 { tip } else { nearest(line, first) }
  if start != tip and not first.is_within(resume_reach, line[tip]) { return none }
  Extension { gap: first.distance_squared(line[tip]), line: line[..start + 1] + stroke }
}

// A stroke that ends near the line rejoins it, unless it's only a sharp turn from the tip.
fn comes_back(line: [Point], stroke: [Point]) -> Bool {
  (tip, last) = (line[line.size - 1], stroke[stroke.size - 1])
  end = nearest(line, last)
  is_sharp_turn = if stroke.size == 1 {
    last.is_within(resume_reach, tip)
  } else {
    // This one sets out from the tip, at 30 degrees or more from the line.
    stroke[0].is_within(tap_slack, tip)
      and 4 * last.distance_squared(line[end]) >= last.distance_squared(tip)
  }

  end != line.size - 1 and last.is_within(join_reach, line[end]) and not is_sharp_turn
}

// A stroke that runs back beside the line redraws it, and the further back it goes, the wider of
// the line it may be. One that swings out by more than half of that is a hook in the divide.
fn doubles_back(grid: Grid, line: [Point], stroke: [Point]) -> Bool {
  (tail, tip, last) = (line[0], line[line.size - 1], stroke[stroke.size - 1])
  retreat = if tail.y < tip.y { tip.y - last.y } else { last.y - tip.y }
  if stroke.size == 1 or retreat <= join_reach { return false }
  if line.size == 1 { return false }  // A first tap has no direction to go back on.

  ends_beside_line = line.any(point => point.is_within(retreat / 2, last))
  passes_tail = filled_in(stroke).any(point => point.is_within((tip.y - tail.y).abs() / 2, tail))
  ends_beside_line or passes_tail or are_at_same_edge(grid, tail, last)
}

fn are_at_same_edge(grid: Grid, a: Point, b: Point) -> Bool {
  (is_at_north(a) and is_at_north(b)) or (is_at_south(grid, a) and is_at_south(grid, b))
}

// Replaces the stretch of the line that lies between the stroke's two ends.
fn spliced(grid: Grid, line: [Point], stroke: [Point]) -> List<Point> {
  claim if is_complete(grid, line) { is_complete(grid, result) }

  (first, last) = (stroke[0], stroke[stroke.size - 1])
  (start, end) = (anchor(grid, line, first, last), anchor(grid, line, last, first))
  if start == end { return line }
  way: List<Point> = if start < end { stroke } else { stroke.reversed() }
  line[..min(start, end) + 1] + way + line[max(start, end)..]
}

// The index at which a stroke's end joins the line. It's just outside the line if the stroke is to
// replace that end of it, having reached the map's edge or gone on past a loose end.
fn anchor(grid: Grid, line: [Point], point: Point, other_end: Point) -> Int {
  index = nearest(line, point)
  if is_at_north(point) { return -1 }
  if is_at_south(grid, point) { return line.size }

  // A loose end that has strayed sideways can be passed without being the nearest point.
  is_clear = not point.is_within(join_reach, line[index])
  is_northmost = is_clear and point.y < other_end.y and line.all(it => point.y < it.y)
  is_southmost = is_clear and point.y > other_end.y and line.all(it => point.y > it.y)
  tip = line.size - 1
  if (index == 0 or is_northmost) and not is_at_north(line[0]) { return -1 }
  if (index == tip or is_southmost) and not is_at_south(grid, line[tip]) { return line.size }
  index
}

fn nearest(line: [Point], point: Point) -> Int {
  var best = 0
  for index, other in line {
    if point.distance_squared(other) < point.distance_squared(line[best]) { best = index }
  }

  best
}

// Adds points along each long leg, so that a later stroke can join the line anywhere.
fn filled_in(line: [Point]) -> List<Point> {
  require line.size > 0
  claim result.size > 0 and result[0] == line[0] and result[result.size - 1] == line[line.size - 1]

  var filled: List<Point> = [line[0]]
  for i in 1..line.size {
    (from, to) = (line[i - 1], line[i])
    steps = max((to.x - from.x).abs(), (to.y - from.y).abs()).ceil_div(per_cell)
    for step in 1..=steps {
      filled.push(Point {
        x: from.x + (to.x - from.x) * step / steps,
        y: from.y + (to.y - from.y) * step / steps,
      })
    }
  }

  filled
}
