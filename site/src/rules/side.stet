// What it means to be on one side of a line. The score is measured by this, so it shares nothing
// with guess.stet, which works the sides out.
import ./point { Point, far_edge }
import ./terrain { Sea }

// Walk due east from the western edge, and you change sides each time that you cross the line.
pub spec fn side_of(line: [Point], point: Point) -> Sea {
  crossings = range_list(0, line.size + 1)
    .count(leg => { passes_west_of(bend(line, leg), bend(line, leg + 1), point) })

  if crossings % 2 == 0 { :west } else { :east }
}

// The line's points, with one more at each end: it comes in from due north, and leaves due south.
pub spec fn bend(line: [Point], index: Int) -> Point {
  if index <= 0 { return Point { x: line[0].x, y: 0 } }
  if index <= line.size { line[index - 1] } else { Point { x: line[line.size - 1].x, y: far_edge } }
}

pub spec fn passes_west_of(from: Point, to: Point, point: Point) -> Bool {
  if from.y <= point.y < to.y { return not is_on_right(from, to, point) }
  to.y <= point.y < from.y and is_on_right(from, to, point)
}

// Whether a point is on your right as you walk along a leg. One that's exactly in line counts as
// being a hair to the west, or if the leg runs east and west, a hair to the south.
spec fn is_on_right(from: Point, to: Point, point: Point) -> Bool {
  turn = (to.x - from.x) * (point.y - from.y) - (to.y - from.y) * (point.x - from.x)
  if turn != 0 { turn > 0 } else if to.y != from.y { to.y > from.y } else { to.x > from.x }
}

// The line really is the border, however it doubles back or crosses itself: two places in a row, or
// in a column, are on different sides just when it passes between them an odd number of times.
pub proof fn only_the_line_parts_the_sides(line: [Point], a: Point, b: Point) {
  require line.size > 0 and a.y < far_edge and b.y < far_edge and (a.x == b.x or a.y == b.y)
  claim (side_of(line, a) != side_of(line, b))
    == (times_between(line, line.size + 1, a, b) % 2 == 1)

  legs_add_up(line, line.size + 1, a, b)
}

spec fn times_between(line: [Point], legs: Int, a: Point, b: Point) -> Int {
  range_list(0, legs).count(leg => passes_between(bend(line, leg), bend(line, leg + 1), a, b))
}

// The leg has the two places on opposite hands, and has an end on each side of their row or column.
spec fn passes_between(from: Point, to: Point, a: Point, b: Point) -> Bool {
  is_on_right(from, to, a) != is_on_right(from, to, b)
    and if a.y == b.y { (from.y <= a.y) != (to.y <= a.y) } else { (from.x < a.x) != (to.x < a.x) }
}

// However the line wanders, it never takes from a sea what lies wholly on that sea's side of it.
pub proof fn keeps_the_far_sides(line: [Point], point: Point) {
  require line.size > 0 and point.y < far_edge
  claim if every it in line { point.x < it.x } { side_of(line, point) == :west }
  claim if every it in line { point.x > it.x } { side_of(line, point) == :east }

  far_legs_add_up(line, line.size + 1, point)
}

spec fn times_west_of(line: [Point], legs: Int, point: Point) -> Int {
  range_list(0, legs).count(leg => passes_west_of(bend(line, leg), bend(line, leg + 1), point))
}

// The two walks east and the step between their ends fence in a strip. The line starts outside it,
// so it's inside just when it has crossed that fence an odd number of times.
proof fn legs_add_up(line: [Point], legs: Int, a: Point, b: Point) {
  require line.size > 0 and 0 <= legs <= line.size + 1 and (a.x == b.x or a.y == b.y)
  claim (
    times_west_of(line, legs, a) + times_west_of(line, legs, b) + times_between(line, legs, a, b)
  ) % 2 == Int(is_in_strip(bend(line, legs), a, b))

  if legs > 0 {
    legs_add_up(line, legs - 1, a, b)
    leg_crosses_fence(bend(line, legs - 1), bend(line, legs), a, b)
  }
}

spec fn is_in_strip(point: Point, a: Point, b: Point) -> Bool {
  point.x < a.x and (point.y <= a.y) != (point.y <= b.y)
}

proof fn leg_crosses_fence(from: Point, to: Point, a: Point, b: Point) {
  require a.x == b.x or a.y == b.y
  claim ((passes_west_of(from, to, a) != passes_west_of(from, to, b))
      != passes_between(from, to, a, b))
    == (is_in_strip(from, a, b) != is_in_strip(to, a, b))
}

// A line that's wholly west of a point has passed it an odd number of times once it's further
// south.
proof fn far_legs_add_up(line: [Point], legs: Int, point: Point) {
  require line.size > 0 and 0 <= legs <= line.size + 1
  claim if every it in line { point.x < it.x } { times_west_of(line, legs, point) == 0 }
  claim if every it in line { point.x > it.x } {
    times_west_of(line, legs, point) % 2 == Int(bend(line, legs).y > point.y)
  }

  if legs > 0 {
    far_legs_add_up(line, legs - 1, point)
    far_leg_passes(bend(line, legs - 1), bend(line, legs), point)
  }
}

proof fn far_leg_passes(from: Point, to: Point, point: Point) {
  claim if point.x < min(from.x, to.x) { not passes_west_of(from, to, point) }
  claim if point.x > max(from.x, to.x) {
    passes_west_of(from, to, point) == ((from.y <= point.y) != (to.y <= point.y))
  }
}
