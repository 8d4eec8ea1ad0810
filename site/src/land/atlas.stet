// Every map is named by a kind of country and a number, and the same name always gives the same
// map.
import json { Json }
import ../rules/grid { Grid }
import ../rules/point { per_cell }

pub const sheet = Grid { columns: 160, rows: 120 }
pub const cell_meters = 500

// In a Point's units, which the canvases and the SVG both draw in.
pub const map_width = sheet.columns * per_cell
pub const map_height = sheet.rows * per_cell

// `summit` is in meters. `wander` is how far the range strays from the middle, `tangle` is how
// much side ranges confuse it, and `hollows` is how many basins are scooped out near its crest.
pub table Country | title: Str  | summit: F64 | wander: F64 | tangle: F64 | hollows: Int {
  sierra          | "Sierra"    | 3400.0      | 0.2         | 0.35        | 1
  highlands       | "Highlands" | 3200.0      | 0.26        | 0.8         | 3
  lakeland        | "Lakeland"  | 2800.0      | 0.2         | 1.0         | 12
}

pub Country is Json

pub const last_number = 99_999
pub type MapNumber = Int where 1 <= it <= last_number

pub data MapId { country: Country, number: MapNumber }
pub MapId is Json

pub fn MapId.seed(self) -> Int {
  // Links and saved rounds rely on these very numbers, which a fourth country mustn't shift.
  claim result
    == 3 * @number + match @country {
      :sierra => 0
      :highlands => 1
      :lakeland => 2
    }

  @number * Country.all.size + Int(@country)
}

pub proof fn no_two_names_share_a_seed(a: MapId, b: MapId) {
  claim (a.seed() == b.seed()) == (a == b)
}
