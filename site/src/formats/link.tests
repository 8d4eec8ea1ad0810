import ../rules/tracing

const sierra_1 = MapId { country: :sierra, number: 1 }

fn zigzag() -> List<Point> {
  corners = [Point { x: 1280, y: 8 }, Point { x: 3, y: 500 }, Point { x: 2560, y: 1920 }]
  tracing.traced(sheet, [], corners)
}

// If this changes, links that have been sent have broken, so mend the code and not the text.
const zigzag_fragment = "line=UAAIAAAx9E-gB4Cf.6a442d08"

test "a line is written, and read, as it always has been" {
  expect fragment_for(sierra_1, zigzag()) == zigzag_fragment
  expect line_in(sierra_1, zigzag_fragment) == zigzag()
}

test "any line arrives point for point" (map: MapId, first: Point, rest: List<Point>) {
  corners = ([first] + rest).map(point => Point { x: point.x % 2561, y: point.y % 1921 })
  for line in [corners, tracing.traced(sheet, [], corners)] {
    expect line_in(map, fragment_for(map, line)) == line
  }
}

test "a line that's cut short anywhere is noticed, and can't be read" {
  for size in 1..zigzag_fragment.size {
    expect is_meant_as_line(zigzag_fragment[..size])
    expect line_in(sierra_1, zigzag_fragment[..size]) is none
  }
}

test "a line can't be read once a character is changed, added or lost" {
  for at in 0..zigzag_fragment.size {
    (before, after) = (zigzag_fragment[..at], zigzag_fragment[at..])
    for other in ["", "A", "7", "_", ".", " ", "é"] {
      for damaged in ["{before}{other}{after[1..]}", "{before}{other}{after}"] {
        expect damaged == zigzag_fragment or line_in(sierra_1, damaged) is none
      }
    }
  }
}

test "a line can't be read on another map" (map: MapId) {
  expect (line_in(map, zigzag_fragment) is none) == (map != sierra_1)
}

fn forged(bytes: [u8]) -> List<Point>? {
  line_in(sierra_1, "line={codec.base64_url(bytes)}.{checksum(sierra_1, bytes)}")
}

test "a good checksum doesn't let in an empty line, part of a leg or a point off the map" {
  expect forged([160, 7, 128, 0]) == [Point { x: 2560, y: 1920 }]
  expect forged([]) is none and forged([160, 7, 128, 0, 0]) is none
  expect forged([160, 23, 128, 0]) is none and forged([160, 7, 129, 0]) is none
}

test "other fragments aren't taken for lines" {
  expect not ["", "map", "lines"].any(fragment => is_meant_as_line(fragment))
}

// Each leg goes most of the way across the map, so the pencil fills in some 400,000 points.
test "the widest scribble with 3,000 corners has a link of 16 KB" {
  corners = List.filled_by(3000, i => Point { x: i % 2 * 2400 + i % 161, y: i * 7919 % 1921 })
  line = tracing.traced(sheet, [], corners)
  fragment = fragment_for(sierra_1, line)
  expect line.size > 400_000 and fragment.size == 16_014 and line_in(sierra_1, fragment) == line
}
