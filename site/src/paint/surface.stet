// A smooth surface through one value for each cell, with a sample for each pixel.
import ../rules/grid { Grid }

pub data Surface { width: Int, height: Int, samples: List<F64> }

pub fn Surface.new(grid: Grid, values: [F64], pixels_per_cell: Int) -> Surface {
  (width, height) = (grid.columns * pixels_per_cell, grid.rows * pixels_per_cell)
  across = List.filled_by(width, x => blend_at(x, pixels_per_cell, grid.columns))
  var stretched = List.filled(width * grid.rows, 0.0)
  for row in 0..grid.rows {
    for x, blend in across {
      stretched[row * width + x] = blend.of(values, row * grid.columns, 1)
    }
  }

  var samples = List.filled(width * height, 0.0)
  for y in 0..height {
    blend = blend_at(y, pixels_per_cell, grid.rows)
    for x in 0..width { samples[y * width + x] = blend.of(stretched, x, width) }
  }

  Surface { width, height, samples }
}

pub fn Surface.at(self, x: Int, y: Int) -> F64 { @samples[y * @width + x] }

// How much the surface rises in a pixel, going east and going south.
pub fn Surface.rise_east(self, x: Int, y: Int) -> F64 {
  (@at(min(x + 1, @width - 1), y) - @at(max(x - 1, 0), y)) / 2.0
}

pub fn Surface.rise_south(self, x: Int, y: Int) -> F64 {
  (@at(x, min(y + 1, @height - 1)) - @at(x, max(y - 1, 0))) / 2.0
}

// The four cells round a pixel along one axis, and their weights in a Catmull-Rom spline.
data Blend { cells: [Int; 4], weights: [F64; 4] }

fn blend_at(pixel: Int, pixels_per_cell: Int, cell_count: Int) -> Blend {
  position = (F64(pixel) + 0.5) / F64(pixels_per_cell) - 0.5
  before = position.floor().to_int_clamped()
  t = position - position.floor()
  last = cell_count - 1
  Blend {
    cells: [max(before - 1, 0), max(before, 0), min(before + 1, last), min(before + 2, last)],
    weights: [
      t * (t * (2.0 - t) - 1.0) / 2.0,
      (t * t * (3.0 * t - 5.0) + 2.0) / 2.0,
      t * (t * (4.0 - 3.0 * t) + 1.0) / 2.0,
      t * t * (t - 1.0) / 2.0,
    ],
  }
}

fn Blend.of(self, values: [F64], start: Int, stride: Int) -> F64 {
  var total = 0.0
  for i in 0..4 { total += @weights[i] * values[start + @cells[i] * stride] }
  total
}
