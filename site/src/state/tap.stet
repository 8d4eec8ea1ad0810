// Telling a double tap from two taps.
import ../rules/grid { Cell }

// The second tap comes at most this long after the first, and this many screen pixels from it.
const double_tap_ms = 500.0
const double_tap_reach = 20.0

// A hand wavers, so a pointer's spot is in screen pixels. The crosshair doesn't, so Enter's is a
// cell.
pub type Spot = on_screen(x: F64, y: F64) | at_crosshair(Cell)

// `time` is its event's time stamp.
pub data Tap { spot: Spot, time: F64 }

pub fn Tap.repeats(self, first: Tap) -> Bool {
  @time - first.time <= double_tap_ms and is_same_spot(@spot, first.spot)
}

fn is_same_spot(a: Spot, b: Spot) -> Bool {
  match (a, b) {
    (:on_screen(x, y), :on_screen(other_x, other_y)) =>
      (x - other_x).hypot(y - other_y) <= double_tap_reach
    (:at_crosshair(cell), :at_crosshair(other_cell)) => cell == other_cell
    else => false
  }
}
