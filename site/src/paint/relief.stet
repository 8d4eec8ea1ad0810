// Paints the printed map, a pixel at a time: tinted heights, hill shading, contours and water.
import ../land/atlas { cell_meters }
import ../land/readings { is_lake }
import ../rules/drainage { Drainage }
import ../rules/terrain { meter }
import ./surface { Surface }

pub const pixels_per_cell = 10
pub const contour_meters = 100
pub const bold_contour_meters = 500

// Slopes are shaded as if they were this many times steeper, as on most relief maps.
const exaggeration = 3.2

data Color { red: F64, green: F64, blue: F64 }
Color is vector

fn rgb(red: F64, green: F64, blue: F64) -> Color { Color { red, green, blue } }
fn Color.toward(self, other: Color, share: F64) -> Color { self + (other - self) * share }

// One tint for every 500 meters.
const height_tints = [
  rgb(168.0, 194.0, 150.0),
  rgb(196.0, 210.0, 160.0),
  rgb(226.0, 222.0, 174.0),
  rgb(232.0, 212.0, 170.0),
  rgb(222.0, 198.0, 170.0),
  rgb(226.0, 215.0, 205.0),
  rgb(250.0, 249.0, 247.0),
]

const sunlight = rgb(255.0, 251.0, 230.0)
const shadow = rgb(62.0, 70.0, 98.0)
const contour_ink = rgb(112.0, 72.0, 38.0)
const shallows = rgb(196.0, 224.0, 228.0)
const deeps = rgb(136.0, 182.0, 203.0)
const lake_water = rgb(150.0, 198.0, 220.0)
const shore_ink = rgb(52.0, 102.0, 130.0)

// Returns red, green, blue and opacity for each pixel, row by row.
pub fn pixels(drainage: Drainage) -> List<u8> {
  grid = drainage.terrain.grid
  ground = Surface(grid, drainage.terrain.heights.map(in_meters), pixels_per_cell)
  lakes = Surface(grid, wetness(drainage), pixels_per_cell)
  var bytes = List.filled(ground.samples.size * 4, u8(255))
  for y in 0..ground.height {
    for x in 0..ground.width {
      color = color_at(ground, lakes, x, y)
      at = (y * ground.width + x) * 4
      bytes[at] = byte(color.red)
      bytes[at + 1] = byte(color.green)
      bytes[at + 2] = byte(color.blue)
    }
  }

  bytes
}

fn in_meters(height: Int) -> F64 { F64(height) / F64(meter) }
fn byte(value: F64) -> u8 { u8(value.to_int_clamped(0, 255)) }

// This is above 0 in a lake and below it elsewhere. A shallow lake reaches less far past its cells.
fn wetness(drainage: Drainage) -> List<F64> {
  List.filled_by(drainage.flows.size, cell => {
    if is_lake(drainage, cell) { min(in_meters(drainage.depth(cell)), 30.0) } else { -12.0 }
  })
}

fn color_at(ground: Surface, lakes: Surface, x: Int, y: Int) -> Color {
  height = ground.at(x, y)
  (east, south) = (ground.rise_east(x, y), ground.rise_south(x, y))
  steepness = (east * east + south * south).sqrt()
  color = if height <= 0.0 {
    sea_color(-height, steepness)
  } else if lakes.at(x, y) > 0.0 {
    lake_water
  } else {
    with_contours(shaded(tint(height), east, south), height, steepness)
  }

  color.toward(shore_ink, 0.8 * max(ink(height, steepness, 1.6), lake_shore(lakes, x, y)))
}

fn tint(height: F64) -> Color {
  step = min(height / 500.0, F64(height_tints.size) - 1.001)
  below = step.to_int_clamped(0, height_tints.size - 2)
  height_tints[below].toward(height_tints[below + 1], step - F64(below))
}

// The sun is in the north-west, so ground that rises to the east or the south faces it.
fn shaded(color: Color, east: F64, south: F64) -> Color {
  scale = exaggeration * F64(pixels_per_cell) / F64(cell_meters)
  (dx, dy) = (east * scale, south * scale)
  light = (0.6 * dx + 0.45 * dy + 0.66) / (dx * dx + dy * dy + 1.0).sqrt() - 0.66
  if light > 0.0 { return color.toward(sunlight, light * 1.5) }
  color.toward(shadow, min(-light * 0.72, 0.66))
}

fn with_contours(color: Color, height: F64, steepness: F64) -> Color {
  fine = ink(gap_to_multiple(height, F64(contour_meters)), steepness, 1.0)
  bold = ink(gap_to_multiple(height, F64(bold_contour_meters)), steepness, 1.9)
  color.toward(contour_ink, max(0.36 * fine, 0.58 * bold))
}

fn sea_color(depth: F64, steepness: F64) -> Color {
  ripple = ink(gap_to_multiple(depth, 120.0), steepness, 1.2)
  shallows.toward(deeps, min(depth / 600.0, 1.0)).toward(shore_ink, 0.1 * ripple)
}

fn lake_shore(lakes: Surface, x: Int, y: Int) -> F64 {
  wet = lakes.at(x, y)
  if wet < -10.0 { return 0.0 }
  (east, south) = (lakes.rise_east(x, y), lakes.rise_south(x, y))
  ink(wet, (east * east + south * south).sqrt(), 1.3)
}

fn gap_to_multiple(value: F64, step: F64) -> F64 { value - (value / step + 0.5).floor() * step }

// How much of a pixel is covered by a level line that's `gap` above or below it. Dividing the gap
// by the steepness gives the distance in pixels, so the line is equally wide on any slope.
fn ink(gap: F64, steepness: F64, width: F64) -> F64 {
  (width / 2.0 + 0.5 - gap.abs() / max(steepness, 0.001)).clamp(0.0, 1.0)
}
