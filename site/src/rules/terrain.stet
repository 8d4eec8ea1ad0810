import ./grid { Cell, Grid }

pub type Sea = west | east

// Heights are in millimeters above the sea, which is fine enough that ties are rare.
pub type Height = Int where lowest <= it <= highest

pub const meter = 1000
pub const lowest = -10_000 * meter
pub const highest = 10_000 * meter

// `seas` is none for a cell of land. The first cell is always sea, so there's somewhere for rain to
// go.
pub data Terrain { grid: Grid, heights: List<Height>, seas: List<Sea?> }
  where heights.size == grid.cell_count() and seas.size == heights.size and seas[0] is not none

pub fn Terrain.is_land(self, cell: Cell) -> Bool { cell < @seas.size and @seas[cell] is none }

pub fn Terrain.land_count(self) -> Size { @seas.count(sea => sea is none) }
