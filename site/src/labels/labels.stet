// Chooses where the map's lettering goes, so that no two labels crowd each other.
import ../rules/drainage { Drainage }
import ../rules/grid { Cell, Grid }
import ../rules/terrain { Sea, Terrain, meter }

// These distances are in cells.
const margin = 5
const summit_spacing = 22
const contour_spacing = 17
const half_sea_name = 16
const zoom_buttons_height = 30

const most_summits = 8

// `degrees` is how far the text is turned to lie along its contour.
pub data ContourLabel { key cell: Cell, meters: Int, degrees: F64 }

// The highest peaks, from the highest down.
pub fn summits(terrain: Terrain) -> List<Cell> {
  peaks = inner_land(terrain).filter(cell => {
    terrain.grid.neighbors(cell).all(other => terrain.heights[other] < terrain.heights[cell])
  })

  var chosen = List<Cell>()
  for peak in peaks.sorted_by(cell => -terrain.heights[cell]) {
    if chosen.size == most_summits { break }
    if is_clear(terrain.grid, peak, chosen, summit_spacing) { chosen.push(peak) }
  }

  chosen
}

// Labels go on the cells that lie most exactly on a contour, where the slope is even.
pub fn contour_labels(
  drainage: Drainage,
  interval: Int,
  summit_cells: [Cell],
) -> List<ContourLabel> {
  terrain = drainage.terrain
  step = interval * meter
  candidates = inner_land(terrain).filter(cell => {
    terrain.heights[cell] >= step
      and terrain.heights[cell] % step < 6 * meter
      and drainage.depth(cell) == 0
  })

  var taken: List<Cell> = summit_cells, labels = List<ContourLabel>()
  for cell in candidates.sorted_by(it => unevenness(terrain, it)) {
    if not is_clear(terrain.grid, cell, taken, contour_spacing) { continue }
    taken.push(cell)
    meters = terrain.heights[cell] / step * interval
    labels.push(ContourLabel { cell, meters, degrees: contour_angle(terrain, cell) })
  }

  labels
}

// The row round which a sea has the most room for its name, above the zoom buttons.
pub fn roomiest_row(terrain: Terrain, sea: Sea) -> Int {
  widths = terrain.seas.chunks(terrain.grid.columns).map(row => row.count(it => it == sea))
  choices = widths.size - 2 * half_sea_name - zoom_buttons_height
  rows = List.filled_by(max(choices, 0), i => i + half_sea_name)
  rows.max_by(row => widths[row - half_sea_name..row + half_sea_name].min() else 0)
    else widths.size / 2
}

fn inner_land(terrain: Terrain) -> List<Cell> {
  grid = terrain.grid
  List<Cell>.filled_by(grid.cell_count(), cell => cell).filter(cell => {
    terrain.is_land(cell)
      and margin <= grid.row_of(cell) < grid.rows - margin
      and margin <= grid.column_of(cell) < grid.columns - margin
  })
}

fn is_clear(grid: Grid, cell: Cell, others: [Cell], spacing: Int) -> Bool {
  others.all(other => {
    across = grid.column_of(cell) - grid.column_of(other)
    down = grid.row_of(cell) - grid.row_of(other)
    across * across + down * down >= spacing * spacing
  })
}

// How far the ground round a cell is from being a tilted plane.
fn unevenness(terrain: Terrain, cell: Cell) -> Int {
  columns = terrain.grid.columns
  [1, columns - 1, columns, columns + 1].sum(step => {
    (terrain.heights[cell - step] + terrain.heights[cell + step] - 2 * terrain.heights[cell]).abs()
  })
}

// This is between -90 and 90, so that no label is upside down.
fn contour_angle(terrain: Terrain, cell: Cell) -> F64 {
  columns = terrain.grid.columns
  east = terrain.heights[cell + 1] - terrain.heights[cell - 1]
  south = terrain.heights[cell + columns] - terrain.heights[cell - columns]
  F64(south).atan2(F64(east)).to_degrees().floor_mod(180.0) - 90.0
}

// Where a patch's letter goes: the middle of the largest square that fits in it. If there are
// several, it's the middle one of those.
pub fn heart_of(grid: Grid, cells: [Cell]) -> Cell {
  // For each cell, this is the side of the largest square whose south-east corner it is.
  var sides = List.filled(grid.cell_count(), 0), largest = 0
  in_order = cells.sorted()
  for cell in in_order {
    above = cell - grid.columns
    is_at_edge = above < 0 or grid.column_of(cell) == 0
    sides[cell] = if is_at_edge {
      1
    } else {
      1 + min(sides[cell - 1], min(sides[above], sides[above - 1]))
    }

    largest = max(largest, sides[cell])
  }

  corners = in_order.filter(cell => sides[cell] == largest)
  corners[corners.size / 2] - largest / 2 * (grid.columns + 1)
}
