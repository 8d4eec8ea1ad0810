const sheet = Grid { columns: 100, rows: 100 }

// These tests give their points in cells.
fn path(corners: [(Int, Int)]) -> List<Point> {
  filled_in(corners.map(((x, y)) => Point { x: x * per_cell, y: y * per_cell }))
}

fn after(strokes: [List<Point>]) -> List<Point> {
  var line = List<Point>()
  for stroke in strokes { line = traced(sheet, line, stroke) }
  line
}

fn straight() -> List<Point> { path([(50, 0), (50, 100)]) }

test "a line runs from north to south, whichever way it was drawn" {
  expect after([path([(50, 100), (50, 0)])]) == straight()
  expect is_complete(sheet, straight()) and not is_complete(sheet, path([(50, 0), (50, 90)]))
}

test "a line can be drawn in pieces, in any direction" {
  middle = path([(50, 30), (50, 60)])
  expect after([middle, path([(50, 60), (50, 100)]), path([(50, 30), (50, 0)])]) == straight()
  expect after([middle, path([(50, 100), (50, 80)]), path([(50, 0), (50, 10)])]) == straight()
}

test "taps are joined by straight legs" {
  taps = [path([(50, 0)]), path([(50, 40)]), path([(70, 20)]), path([(70, 100)])]
  expect after(taps) == path([(50, 0), (50, 40), (70, 20), (70, 100)])
}

test "a tap or a short drag may turn sharply from a loose end" {
  turn = each(path([(53, 19)]), path([(50, 20), (53, 19)]))
  expect after([path([(50, 0), (50, 20)]), turn]) == path([(50, 0), (50, 20), (53, 19)])
}

test "a drag from a ring carries the line on, unless it runs back along it" {
  (edge, across, down) = (each(0, 100), each(-6..=6), each(-6..=6))
  if across.abs() < 2 or across.abs() < down.abs() { return }
  line = after([path([(50, edge), (50, 50)]), path([(50, 50), (50 + across, 50 + down)])])
  expect line == southward(path([(50, edge), (50, 50), (50 + across, 50 + down)]))
}

test "a stroke from a loose end may hook back northward" {
  line = after([path([(50, 0), (50, 50)]), path([(50, 50), (70, 50), (70, 20)])])
  expect line == path([(50, 0), (50, 50), (70, 50), (70, 20)])
}

test "starting again a little way back takes off a wrong turn" {
  line = after([path([(50, 0), (50, 50), (45, 50)]), path([(50, 46), (80, 46)])])
  expect line == path([(50, 0), (50, 46), (80, 46)])
}

test "a stroke that leaves the line and comes back redraws that stretch" {
  detour = path([(50, 20), (70, 20), (70, 40), (50, 40)])
  wanted = path([(50, 0), (50, 20), (70, 20), (70, 40), (50, 40), (50, 100)])
  expect after([straight(), detour]) == wanted
  expect after([straight(), detour.reversed()]) == wanted
}

test "a stretch that's drawn beside the line is joined to it at both ends" {
  line = after([straight(), path([(70, 20), (70, 40)])])
  expect line == path([(50, 0), (50, 20), (70, 20), (70, 40), (50, 40), (50, 100)])
}

test "an unfinished line can be drawn again from its start" {
  again = path([(40, 0), (40, 40)])
  expect after([path([(50, 0), (50, 30)]), again]) == again
}

test "a line that stops short of both edges can be drawn again" {
  again = path([(44, 3), (44, 97)])
  expect after([path([(50, 3), (50, 97)]), again]) == again
}

test "an unfinished line can be drawn again from where it took a long wrong turn" {
  line = after([path([(50, 0), (50, 30), (70, 30)]), path([(50, 30), (45, 70)])])
  expect line == path([(50, 0), (50, 30), (45, 70)])
}

fn never_turns_north(line: [Point]) -> Bool {
  line.map(it => it.y) == line.map(it => it.y).sorted()
}

// A shorter overlap than this could as well be a hook, and isn't tried.
test "a stretch that's drawn again takes the old one's place, finished or not" {
  (top, bottom) = each((0, 100), (0, 50), (50, 100), (3, 97), (35, 65))
  (from, to) = (each(0, 3, 20, 40, 60), each(40, 60, 80, 97, 100))
  beside = each(-12, -6, -2, 0, 5, 9)
  if min(to, bottom) - max(from, top) <= 2 * beside.abs() + 4 { return }

  again = path([(50 + beside, from), (50 + beside, to)])
  for stroke in [again, again.reversed()] {
    line = after([path([(50, top), (50, bottom)]), stroke])
    expect never_turns_north(line) and again.all(point => line.has(point))
  }
}

test "a stroke from the line to beyond all of it replaces the loose end, wherever that strayed" {
  (edge, onward) = each((0, 1), (100, -1))
  (across, down) = each((-30, 0), (30, 0), (30, -10), (20, 5))
  fork = (50, 50)
  wrong = (50 + across, 50 + onward * down)
  right = (each(10, 45, 55, 90), 50 + onward * each(20, 40))
  line = after([path([(50, edge), fork, wrong]), path([fork, right])])
  expect line == southward(path([(50, edge), fork, right]))
}

test "a stroke to the map's edge replaces that end, and one from edge to edge replaces it all" {
  line = after([straight(), path([(50, 80), (70, 100)])])
  expect line == path([(50, 0), (50, 80), (70, 100)])
  expect after([path([(10, 40), (20, 60)]), straight()]) == straight()
}

test "a stray tap leaves a finished line alone" (x: u8, y: u8) {
  expect after([straight(), path([(Int(x) % 101, Int(y) % 101)])]) == straight()
}

test "no stroke reopens a finished line" (corners: List<(u8, u8)>) {
  stroke = corners.map(((x, y)) => Point { x: Int(x) * 1600 / 255, y: Int(y) * 1600 / 255 })
  expect is_complete(sheet, after([straight(), stroke]))
}

// Nothing here reaches the map's top or bottom, and each drag goes two rows or more.
test "a drag is a slip just when it's over ten cells from a finished line, and shorter than that" {
  (side, gap, rows) = (each(-1, 1), each(1, 9, 10, 11, 12, 30, 49), each(2, 10, 11, 29, 30, 48, 60))
  drag = path([(50 + side * gap, 20), (50 + side * gap, 20 + rows)])
  for stroke in [drag, drag.reversed(), [drag[0], drag[drag.size - 1]]] {
    line = after([straight(), stroke])
    if gap > 10 and rows < gap {
      expect line == straight()
    } else {
      expect drag.all(point => line.has(point))
    }
  }
}

type Offset = Int where -12 * per_cell <= it <= 12 * per_cell
type Scribble = List<(Offset, Offset)> where 1 <= it.size <= 4

fn span(a: Point, b: Point) -> F64 { F64(a.x - b.x).hypot(F64(a.y - b.y)) }

test "no scribble pulls a finished line further than ten cells or its own length" (
  x: u8,
  y: u8,
  scribble: Scribble,
) {
  before = path([(50, 0), (50, 40), (70, 60), (30, 60), (30, 100)])
  stroke = scribble.map(((across, down)) => Point {
    x: (Int(x) * 1600 / 255 + across).clamp(0, 1600),
    y: (Int(y) * 1600 / 255 + down).clamp(0, 1600),
  })

  length = List.filled_by(stroke.size - 1, i => span(stroke[i], stroke[i + 1])).sum()

  // The points are up to a cell and a half apart, so this gap can be a little too wide.
  gap = filled_in(stroke).flat_map(a => before.map(b => span(a, b))).min() else 0.0
  if gap > max(length, F64(10 * per_cell)) + 1.5 * F64(per_cell) {
    expect after([before, stroke]) == before
  }
}

test "a drag's length is measured along it, and its distance from where it's nearest" {
  expect after([straight(), path([(20, 50), (20, 70), (22, 52)])]) != straight()
  expect after([straight(), path([(20, 50), (38, 52)])]) != straight()

  // This passes just ten cells off, between two of the line's points.
  beside = [Point { x: 60 * per_cell, y: 808 }, Point { x: 62 * per_cell, y: 840 }]
  expect after([straight(), beside]) != straight()

  // Only the middle of this one comes within ten cells of the line's corner.
  cornered = path([(50, 0), (70, 50), (50, 100)])
  passing = [
    Point { x: 80 * per_cell, y: 45 * per_cell },
    Point { x: 80 * per_cell, y: 55 * per_cell },
  ]
  expect after([cornered, passing]) != cornered
}

test "a drag from edge to edge replaces a line that's further off than the map is tall" {
  wide = Grid { columns: 160, rows: 100 }
  again = path([(155, 0), (155, 100)])
  expect traced(wide, path([(5, 0), (5, 100)]), again) == again
}

test "a short drag far from an unfinished line still joins it" {
  line = after([path([(50, 0), (50, 20)]), path([(20, 60), (22, 63)])])
  expect line == path([(50, 0), (50, 20), (20, 60), (22, 63)])
}

type Place = Int where 0 <= it <= 100
type Places = List<Place> where 2 <= it.size <= 6

// A quick drag reports little more than its corners, and the arrow keys report every cell.
test "a stroke does the same however many points it has between its corners" (
  places: Places,
  top: Place,
  bottom: Place,
) {
  var corners: List<(Int, Int)> = [(places[0], places[1])]
  for i, place in places[2..] {
    (x, y) = corners[i]
    corners.push(if i % 2 == 0 { (place, y) } else { (x, place) })
  }

  sparse = corners.map(((x, y)) => Point { x: x * per_cell, y: y * per_cell })
  for line in [straight(), path([(50, top), (50, bottom)])] {
    expect after([line, sparse]) == after([line, path(corners)])
  }
}

type Corners = List<(Place, Place)> where 1 <= it.size <= 6

fn points_at(corners: Corners) -> List<Point> {
  corners.map(((x, y)) => Point { x: x * per_cell, y: y * per_cell })
}

test "a stroke from a line's only point gives the line that it would on a blank map" (
  corners: Corners,
) {
  for stroke in [points_at(corners), filled_in(points_at(corners))] {
    expect after([[stroke[0]], stroke]) == after([stroke])
  }
}

test "a line's only point joins a stroke's nearer end, even if the stroke runs over it" (
  corners: Corners,
  at: u16,
) {
  stroke = filled_in(points_at(corners))
  (first, last, tap) = (stroke[0], stroke[stroke.size - 1], stroke[Int(at) % stroke.size])
  if is_tap(stroke) or is_complete(sheet, southward(stroke)) { return }
  way = if tap.distance_squared(first) <= tap.distance_squared(last) {
    stroke
  } else {
    stroke.reversed()
  }

  expect after([[tap], stroke]) == filled_in(southward([tap] + way))
}
