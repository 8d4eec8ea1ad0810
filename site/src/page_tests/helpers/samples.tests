// The maps and lines that the page tests play. Corners are in cells from the north-west.
import ../../land/atlas { MapId, MapNumber }
import ../../land/landscape { landscape }
import ../../rules/drainage { Drainage }
import ../../rules/point { Point }

pub const sierra_1 = MapId { country: :sierra, number: 1 }

pub fn sierra(number: MapNumber) -> MapId { MapId { country: :sierra, number } }

// The map that the page opens with.
pub fn first_map() -> Drainage { landscape(sierra_1) }

// A line with a step in it, which gives the west 90 columns in the top half and 60 in the bottom.
pub const stepped_line = [(90.0, 0.5), (90.0, 60.0), (60.0, 60.0), (60.0, 119.5)]

pub const down_column_80 = [(80.0, 0.5), (80.0, 119.5)]

// This is `down_column_80`, in a Point's units.
pub const column_80: List<Point> = [Point { x: 1280, y: 8 }, Point { x: 1280, y: 1912 }]

// This is let go beyond the map's edge.
pub const past_the_bottom = [(80.0, 0.5), (80.0, 125.0)]

// This follows Sierra no. 1's divide roughly, and leaves eleven patches.
pub const rough_line = [
  (80.0, 0.5), (80.0, 30.0), (100.0, 30.0), (100.0, 58.0),
  (80.0, 58.0), (80.0, 82.0), (65.0, 82.0), (65.0, 119.5),
]

// This runs down column 80, but loops round 100 cells in the far west.
pub const looped_line = [
  (80.0, 0.5), (80.0, 40.0), (40.0, 40.0), (40.0, 30.0),
  (50.0, 30.0), (50.0, 40.0), (80.0, 40.0), (80.0, 119.5),
]

// This is too short, and too far from column 80, to change a line there.
pub const slip = [(30.0, 60.0), (32.0, 63.0)]

// Sierra 2 and Sierra 1, as they were saved before each round had its own key.
pub fn older_journal(points_between: Int = 0) -> Text {
  line =
    `[{"x":1280,"y":8},` + `{"x":1280,"y":960},`.repeat(points_between) + `{"x":1280,"y":1912}]`
  `{"entries":[{"map":{"country":"sierra","number":2},"round":`
    + `{"line":[{"x":1280,"y":8}],"test_drops":[],"is_over":true}},`
    + `{"map":{"country":"sierra","number":1},"round":{"line":`
    + line
    + `,"test_drops":[7295],"is_over":false}}]}`
}
