// Helpers with which the page tests play. They give places in cells from the north-west corner.
import test_tabs { BoundingBox, BrowserTab, TestColor, css, open_tab, wait }

pub fn open_map(address: Str = "/") -> BrowserTab {
  tab = open_tab(address)
  wait(1s)
  tab
}

pub fn visit_map(tab: BrowserTab, address: Str) {
  tab.visit(address)
  wait(1s)
}

pub fn pixel_of(tab: BrowserTab, column: F64, row: F64) -> (F64, F64) {
  box = tab.bounding_box(css("#map"))
  (column / 160.0 * box.width, row / 120.0 * box.height)
}

pub fn point_to(tab: BrowserTab, column: F64, row: F64) {
  (x, y) = pixel_of(tab, column, row)
  tab.point_at(css("#map"), x, y)
}

// Presses at the first corner and drags through the rest, without letting go.
pub fn drag_through(tab: BrowserTab, corners: [(F64, F64)]) {
  for i, (column, row) in corners {
    point_to(tab, column, row)
    if i == 0 { tab.pointer_down() }
  }
}

pub fn draw(tab: BrowserTab, corners: [(F64, F64)]) {
  drag_through(tab, corners)
  tab.pointer_up()
}

pub fn tap_at(tab: BrowserTab, column: F64, row: F64) { draw(tab, [(column, row)]) }

pub fn color_of(tab: BrowserTab, canvas: Str, column: F64, row: F64) -> TestColor {
  (x, y) = pixel_of(tab, column, row)
  tab.color_at(css(canvas), x, y)
}

// The side that a place is tinted for.
pub fn tint_at(tab: BrowserTab, column: F64, row: F64) -> Text {
  color = color_of(tab, "#marks", column, row)
  if color.a == 0 { "none" } else if color.b > color.r { "west" } else { "east" }
}

pub fn is_marked_wrong(color: TestColor) -> Bool {
  color.a > 140 and color.g < 50 and color.r > 150
}

pub fn zoom_of(tab: BrowserTab) -> F64 {
  tab.bounding_box(css("#relief")).width / tab.bounding_box(css("#map")).width
}

// Where the center of a cell is in the window, at any zoom.
pub fn spot_of(tab: BrowserTab, column: Int, row: Int) -> (F64, F64) {
  box = tab.bounding_box(css("#relief"))
  (box.x + (F64(column) + 0.5) / 160.0 * box.width, box.y + (F64(row) + 0.5) / 120.0 * box.height)
}

pub fn is_inside(inner: BoundingBox, outer: BoundingBox) -> Bool {
  inner.x >= outer.x - 1.0
    and inner.y >= outer.y - 1.0
    and inner.x + inner.width <= outer.x + outer.width + 1.0
    and inner.y + inner.height <= outer.y + outer.height + 1.0
}

// A letter's entry in the debrief.
pub fn entry(letter: Str) -> Text { css("#debrief li:nth-child({letter[0] - 'A' + 1}) button") }

pub fn skip_to_score(tab: BrowserTab) {
  tab.click("Call the storm")
  tab.click("Skip to the score")
}

pub fn storm_score(tab: BrowserTab) -> Text {
  skip_to_score(tab)
  tab.texts(css(".score")).join(" ")
}

// Opens a map, draws a line, and waits for the debrief.
pub fn open_debrief(address: Str, line: [(F64, F64)]) -> BrowserTab {
  tab = open_map(address)
  draw(tab, line)
  skip_to_score(tab)
  tab
}
