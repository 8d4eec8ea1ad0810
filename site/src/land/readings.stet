// What the map says of one cell: how high it is, and whether it's a lake or a sea. The painters and
// the words both ask here, so that they agree.
import ../rules/drainage { Drainage }
import ../rules/grid { Cell }
import ../rules/terrain { Sea, meter }

// Water that's no deeper than this isn't called a lake, and is shown as land.
const puddle_meters = 5.0

pub fn above_sea(height: Int) -> F64 { F64(max(height, 0)) / F64(meter) }

pub fn is_lake(drainage: Drainage, cell: Cell) -> Bool {
  above_sea(drainage.depth(cell)) > puddle_meters
}

pub fn describe_spot(drainage: Drainage, cell: Cell) -> Text {
  if drainage.terrain.seas[cell] is some(sea) { return sea_name(sea) }
  height = altitude(drainage, cell)
  if is_lake(drainage, cell) { "Lake at {height}" } else { height }
}

// A lake counts at its surface.
pub fn altitude(drainage: Drainage, cell: Cell) -> Text {
  in_meters(above_sea(drainage.flows[cell].level))
}

pub fn in_meters(height: F64) -> Text { "{height.round().to_int_clamped().with_commas()} m" }

pub table sea_name(sea: Sea) -> Str {
  :west => "Western Sea"
  :east => "Eastern Sea"
}
