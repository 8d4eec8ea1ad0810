import ../land/atlas { MapId }
import ../land/landscape { landscape }
import ../land/readings { describe_spot }
import ../rules/flood { drain }
import ../rules/sketch { sketch }

fn pixel(bytes: [u8], columns: Int, x: Int, y: Int) -> Color {
  at = (y * columns * pixels_per_cell + x) * 4
  rgb(F64(bytes[at]), F64(bytes[at + 1]), F64(bytes[at + 2]))
}

// Reads a pixel in the middle of a one-row map.
fn seen(row: Str, x: Int) -> Color {
  drainage = drain(sketch([row]))
  pixel(pixels(drainage), drainage.terrain.grid.columns, x, 5)
}

fn Color.brightness(self) -> F64 { @red + @green + @blue }

const ridge = "W 240000 440000 640000 440000 240000 E"

test "a slope that faces west is lit, and one that faces east is in shade" {
  expect seen(ridge, 25).brightness() > seen(ridge, 44).brightness() + 150.0
}

test "a contour is drawn where the ground passes a multiple of 100 meters" {
  slope = "W 235000 285000 335000 385000 435000 E"
  expect seen(slope, 27).brightness() < seen(slope, 23).brightness() - 30.0
  expect seen(slope, 33).brightness().is_near(seen(slope, 37).brightness(), 10.0)
}

test "a hollow is drawn as a lake" {
  expect seen("W 640000 340000 340000 540000 E", 30) == lake_water
}

test "a slope that faces north is lit, and its contours lie where the ground passes them" {
  heights = [235, 285, 335, 385, 435, 385, 335, 285]
  rows = ["W"] + heights.map(meters => "{meters * meter}") + ["E"]
  bytes = pixels(drain(sketch(rows.map(row => row[..]))))
  down = List.filled_by(100, y => pixel(bytes, 1, 5, y).brightness())
  expect down[35] > down[74] + 30.0
  expect down[27] < down[23] - 30.0 and down[33].is_near(down[37], 10.0)
}

test "a real map's picture has water just where its seas and lakes are" {
  set_time_limit(2m)
  drainage = landscape(MapId { country: :lakeland, number: 1 })
  (grid, bytes) = (drainage.terrain.grid, pixels(drainage))
  var lake_cells = 0
  for cell in 0..grid.cell_count() {
    color = pixel(bytes, 160, cell % 160 * 10 + 5, cell / 160 * 10 + 5)
    around = grid.neighbors(cell) + [cell]

    // A shore's ink may cover the cells along it.
    if around.all(it => not drainage.terrain.is_land(it)) {
      expect color.blue > color.red + 25.0 and color.blue > 190.0
    } else if drainage.depth(cell) > 30 * meter and around.all(it => drainage.terrain.is_land(it)) {
      expect color == lake_water
      lake_cells += 1
    } else if around.all(it => drainage.terrain.is_land(it) and drainage.depth(it) == 0) {
      expect color.blue < color.red + 25.0
    }
  }

  expect lake_cells > 100
}

test "water is painted as a lake just when it's over five meters deep, and is then called one" {
  depth = each(0, 1, 4600, 5000, 5001, 6000, 30_000)
  beside = each(0, 3000, 200_000)
  row = "W 640000 {540_000 - depth} {540_000 - beside} 540000 E"
  expect (seen(row, 25) == lake_water) == (depth > 5000)
  expect describe_spot(drain(sketch([row])), 2).starts_with("Lake") == (depth > 5000)
}

test "a real map's land is painted as a lake just where it's called one" {
  set_time_limit(2m)
  drainage = landscape(MapId { country: :lakeland, number: each(12, 23) })
  (grid, bytes) = (drainage.terrain.grid, pixels(drainage))

  // The coast's ink may cover the cells along it.
  inland = drainage.order.filter(cell => {
    (grid.neighbors(cell) + [cell]).all(it => drainage.terrain.is_land(it))
  })

  expect inland.count(cell => 0 < drainage.depth(cell) <= 5 * meter) > 10
  miscolored = inland.filter(cell => {
    color = pixel(bytes, 160, cell % 160 * 10 + 5, cell / 160 * 10 + 5)
    (color.blue > color.red + 45.0) != describe_spot(drainage, cell).starts_with("Lake")
  })

  expect miscolored.size == 0
}
