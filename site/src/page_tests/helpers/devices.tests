// Playing by the mouse, a finger or the keys. Places are in cells from the north-west corner.
import test_tabs { BrowserTab, css }
import ./player { pixel_of, point_to }

pub type Device = mouse | finger | keys

// A finger has to be down already.
pub fn move_to(tab: BrowserTab, device: Device, column: F64, row: F64) {
  match device {
    :mouse => point_to(tab, column, row)
    :finger => slide_to(tab, column, row)
    :keys => aim_at(tab, column.floor().to_int_clamped(), row.floor().to_int_clamped())
  }
}

// This doesn't let go. The keys hold Enter down, which is a tap.
pub fn press_at(tab: BrowserTab, device: Device, column: F64, row: F64) {
  if device != :finger { move_to(tab, device, column, row) }
  match device {
    :mouse => tab.pointer_down()
    :finger => touch_at(tab, column, row)
    :keys => tab.key_down("enter")
  }
}

pub fn let_go(tab: BrowserTab, device: Device) {
  match device {
    :mouse => tab.pointer_up()
    :finger => tab.finger_up()
    :keys => tab.key_up("enter")
  }
}

pub fn tap_by(tab: BrowserTab, device: Device, column: F64, row: F64) {
  press_at(tab, device, column, row)
  let_go(tab, device)
}

// The keys drag with D, and only go straight along a row or a column.
pub fn draw_by(tab: BrowserTab, device: Device, corners: [(F64, F64)]) {
  (first_column, first_row) = corners[0]
  if device == :keys {
    move_to(tab, device, first_column, first_row)
    tab.press("d")
  } else {
    press_at(tab, device, first_column, first_row)
  }

  for (column, row) in corners[1..] { move_to(tab, device, column, row) }
  if device == :keys { tab.press("d") } else { let_go(tab, device) }
}

pub fn touch_at(tab: BrowserTab, column: F64, row: F64, finger: Int = 1) {
  (x, y) = pixel_of(tab, column, row)
  tab.finger_down(css("#map"), x, y, finger: finger)
}

pub fn slide_to(tab: BrowserTab, column: F64, row: F64, finger: Int = 1) {
  (x, y) = pixel_of(tab, column, row)
  tab.finger_move(css("#map"), x, y, finger: finger)
}

// Moves the crosshair by an arrow key, such as "left".
pub fn go(tab: BrowserTab, way: Str, cells: Int) {
  for _ in 0..cells / 5 { tab.press("shift+{way}") }
  for _ in 0..cells % 5 { tab.press(way) }
}

fn aim_at(tab: BrowserTab, column: Int, row: Int) {
  tab.focus(css("#map"))
  (from_column, from_row) = crosshair_cell(tab)
  go(tab, if column < from_column { "left" } else { "right" }, (column - from_column).abs())
  go(tab, if row < from_row { "up" } else { "down" }, (row - from_row).abs())
}

// Until it's brought out, the crosshair waits in the middle of the northern edge.
fn crosshair_cell(tab: BrowserTab) -> (Int, Int) {
  if tab.count(css(".crosshair")) == 0 { return (80, 0) }
  path = tab.attribute(css(".crosshair"), "d") else panic("it has a path")
  numbers = path[1..].words().list().filter_map(word => word.to_int())
  (numbers[0] / 16, numbers[1] / 16)
}
