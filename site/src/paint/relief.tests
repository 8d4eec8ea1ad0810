import ../rules/flood { drain }
import ../rules/sketch { sketch }

// Reads a pixel in the middle of a one-row map.
fn seen(row: Str, x: Int) -> Color {
  bytes = pixels(drain(sketch([row])))
  at = (bytes.size / 4 / pixels_per_cell * 5 + x) * 4
  rgb(F64(bytes[at]), F64(bytes[at + 1]), F64(bytes[at + 2]))
}

fn Color.brightness(self) -> F64 { @red + @green + @blue }

const ridge = "W 240000 440000 640000 440000 240000 E"

test "a slope that faces west is lit, and one that faces east is in shade" {
  expect seen(ridge, 25).brightness() > seen(ridge, 44).brightness() + 150.0
}

test "a contour is drawn where the ground passes a multiple of 100 meters" {
  slope = "W 235000 285000 335000 385000 435000 E"
  expect seen(slope, 27).brightness() < seen(slope, 23).brightness() - 30.0
  expect seen(slope, 33).brightness().is_near(seen(slope, 37).brightness(), 10.0)
}

test "a hollow is drawn as a lake" {
  expect seen("W 640000 340000 340000 540000 E", 30) == lake_water
}
