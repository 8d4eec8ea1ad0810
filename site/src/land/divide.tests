import ../rules/flood { drain }
import ../rules/guess
import ../rules/sketch { sketch }
import ../rules/tracing
import ./atlas { MapId, sheet }
import ./landscape { landscape }

test "the divide runs between the cells whose rain parts" {
  drainage = drain(sketch(["W 2 9 8 1 E", "W 2 9 8 1 E"]))
  expect true_divide(drainage) == [(Point { x: 48, y: 8 }, Point { x: 48, y: 24 })]
}

// Joins the divide's strokes into one, which starts in the north.
pub fn along_the_divide(drainage: Drainage) -> List<Point> {
  var strokes = true_divide(drainage)
  northern_end = strokes.flat_map(((a, b)) => [a, b]).min_by(end => end.y)
  var stroke: List<Point> = [northern_end else panic("the map has a divide")]
  loop {
    tip = stroke[stroke.size - 1]
    next = strokes.find_where(((a, b)) => a == tip or b == tip) else break
    (a, b) = strokes.remove(next)
    stroke.push(if a == tip { b } else { a })
  }

  stroke
}

test "tracing the true divide gets every cell right" {
  // On Lakeland's last two, the divide sets off westward between the top two rows.
  number: atlas.MapNumber = each(1, 2, 37_015, 39_801)
  drainage = landscape(MapId { country: each(:sierra, :highlands, :lakeland), number })
  stroke = along_the_divide(drainage)
  expect stroke.size == true_divide(drainage).size + 1
  line = tracing.traced(sheet, [], stroke)
  expect guess.score(drainage, guess.sides(sheet, line)) == drainage.terrain.land_count()
}

test "the true divide can be followed by tapping, from either end" {
  divide = along_the_divide(landscape(MapId { country: :lakeland, number: each(1..=8) }))
  for way in [divide, divide.reversed()] {
    var line = List<Point>()
    for i in 0..way.size by 3 {
      if tracing.is_complete(sheet, line) { break }
      line = tracing.traced(sheet, line, [way[i]])
      expect line.first() == way[i] or line.last() == way[i]
    }
  }
}

// The hook on Highlands no. 35 is easily mistaken for a stretch that's being drawn again.
test "the true divide can be drawn in pieces, from either end" {
  drainage = landscape(MapId { country: :highlands, number: each(1, 2, 3, 35) })
  divide = along_the_divide(drainage)
  for way in [divide, divide.reversed()] {
    for length in [10, 20, 30, 45] {
      var line = List<Point>()
      for i in 0..way.size - 1 by length {
        if tracing.is_complete(sheet, line) { break }
        piece = way[i..min(i + length + 1, way.size)]
        line = tracing.traced(sheet, line, piece)
        expect way[..i + piece.size].all(point => line.has(point))
      }
    }
  }
}
