// What the canvases have in common. Their pens are scaled so that they draw in a Point's units.
import browser
import ../land/atlas { map_height, map_width, sheet }
import ../rules/grid { Cell }
import ../rules/terrain { Sea }

pub type Pen = CanvasRenderingContext2D

pub fn pen_for(canvas: HTMLCanvasElement) -> Pen? {
  pen = try canvas.get_context("2d")
  scale = F64(canvas.width) / F64(map_width)
  pen.set_transform(scale, 0, 0, scale, 0, 0)
  pen.line_cap = :round
  pen.line_join = :round
  pen
}

// Blue and orange can be told apart by people who are color blind.
pub table wash_color(sea: Sea) -> [u8; 3] {
  :west => [20, 110, 235]
  :east => [245, 115, 10]
}

// Spreads a color for each cell over the map, blending one into the next.
pub fn wash(pen: Pen, color_of: fn(Cell) -> [u8; 4]) {
  var bytes = List<u8>()
  for cell in 0..sheet.cell_count() { bytes.extend(color_of(cell)) }
  small = OffscreenCanvas(sheet.columns, sheet.rows)
  small_pen = small.get_context("2d") else return
  small_pen.put_image_data(ImageData(Uint8ClampedArray(bytes), sheet.columns), 0, 0)
  pen.draw_image(small, 0, 0, map_width, map_height)
}
