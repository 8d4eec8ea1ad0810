import ../land/atlas { sheet }
import ../rules/tracing

test "a line that's drawn through three corners is three legs" {
  corners = [Point { x: 1280, y: 8 }, Point { x: 3, y: 500 }, Point { x: 2560, y: 1912 }]
  legs = legs_of(tracing.traced(sheet, [], corners))
  expect legs.map(leg => leg.to) == corners and legs.map(leg => leg.steps) == [1, 80, 160]
}

test "a straight run that's too long for one leg takes two" {
  line = List.filled_by(300, i => Point { x: 40, y: 5 * i })
  expect legs_of(line).map(leg => leg.steps) == [1, 256, 43] and line_along(legs_of(line)) == line
}

test "the legs give back the line, whether or not it has been filled in" (corners: List<Point>) {
  for line in [corners, tracing.traced(sheet, [], corners)] {
    expect line_along(legs_of(line)) == line
  }
}
