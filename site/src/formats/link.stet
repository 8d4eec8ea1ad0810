// How a line is written after the # of a link: "line=", its legs in base64, a dot and a checksum.
// Links that have been sent rely on this very form.
import codec
import crc
import ../land/atlas { MapId, sheet }
import ../rules/point { Point, per_cell }
import ./legs { Leg, legs_of, line_along }

const label = "line="

// A link can be cut short even inside the label.
pub fn is_meant_as_line(fragment: Str) -> Bool {
  fragment.starts_with(label) or (not fragment.is_empty() and label.starts_with(fragment))
}

pub fn fragment_for(map: MapId, line: [Point]) -> Text {
  require line.size > 0 and line.all(is_on_map)

  bytes = packed(legs_of(line))
  "{label}{codec.base64_url(bytes)}.{checksum(map, bytes)}"
}

pub fn line_in(map: MapId, fragment: Str) -> List<Point>? {
  claim if result is some(points) { points.size > 0 }
  claim if result is some(points) {
    every it in points { it.x <= 160 * 16 and it.y <= 120 * 16 }
  }

  claim never panics

  (body, some(ending)) = (try fragment.strip_prefix(label)).cut('.') else return none
  bytes = try codec.from_base64_exact(body, codec.base64_url_safe)
  if ending != checksum(map, bytes) { return none }
  line = line_along(try unpacked(bytes))
  if line.size > 0 and line.all(is_on_map) { line } else { none }
}

pub proof fn arrives_as_sent(map: MapId, line: [Point]) {
  require line.size > 0 and line.all(is_on_map)
  claim is_meant_as_line(fragment_for(map, line))
  claim line_in(map, fragment_for(map, line)) is some(arrived) and arrived == line

  bytes = packed(legs_of(line))
  codec.base64_round_trip(bytes, codec.base64_url_safe)
  prove unpacked(bytes) is some(found) and found == legs_of(line)
}

pub proof fn cut_short_is_refused(map: MapId, line: [Point], part: Str) {
  require line.size > 0 and line.all(is_on_map)
  require fragment_for(map, line).starts_with(part) and 0 < part.size < fragment_for(map, line).size
  claim is_meant_as_line(part)
  claim line_in(map, part) is none
}

fn is_on_map(point: Point) -> Bool {
  point.x <= sheet.columns * per_cell and point.y <= sheet.rows * per_cell
}

// This covers the map too, so a link whose map's name is damaged can't replace another map's line.
fn checksum(map: MapId, bytes: [u8]) -> Text { crc.crc32(u32(map.seed()), bytes).hex(8) }

// A leg takes four bytes: twelve bits each for x and y, and eight for its steps.
fn packed(legs: [Leg]) -> List<u8> {
  require legs.all(leg => is_on_map(leg.to))
  claim result.size == 4 * legs.size
  claim every i in 0..legs.size { leg_at(result, 4 * i) == legs[i] }

  var bytes = List<u8>()
  for leg in legs {
    (x, y) = (leg.to.x, leg.to.y)
    bytes.extend([u8(x / 16), u8(x % 16 * 16 + y / 256), u8(y % 256), u8(leg.steps - 1)])
  }

  bytes
}

fn unpacked(bytes: [u8]) -> List<Leg>? {
  if bytes.size % 4 != 0 { return none }
  List.filled_by(bytes.size / 4, i => leg_at(bytes, 4 * i))
}

fn leg_at(bytes: [u8], at: Int) -> Leg {
  require 0 <= at <= bytes.size - 4

  x = Int(bytes[at]) * 16 + Int(bytes[at + 1]) / 16
  y = Int(bytes[at + 1]) % 16 * 256 + Int(bytes[at + 2])
  Leg { to: Point { x, y }, steps: Int(bytes[at + 3]) + 1 }
}
