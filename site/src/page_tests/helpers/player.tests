// Helpers with which the page tests play. They give places in cells from the north-west corner.
import test_tabs { BrowserTab, css, open_tab, wait }

pub fn open_map(address: Str = "/") -> BrowserTab {
  tab = open_tab(address)
  wait(1s)
  tab
}

pub fn visit_map(tab: BrowserTab, address: Str) {
  tab.visit(address)
  wait(1s)
}

pub fn pixel_of(tab: BrowserTab, column: F64, row: F64) -> (F64, F64) {
  box = tab.bounding_box(css("#map"))
  (column / 160.0 * box.width, row / 120.0 * box.height)
}

pub fn point_to(tab: BrowserTab, column: F64, row: F64) {
  (x, y) = pixel_of(tab, column, row)
  tab.point_at(css("#map"), x, y)
}

// Presses at the first corner and drags through the rest, without letting go.
pub fn drag_through(tab: BrowserTab, corners: [(F64, F64)]) {
  for i, (column, row) in corners {
    point_to(tab, column, row)
    if i == 0 { tab.pointer_down() }
  }
}

pub fn draw(tab: BrowserTab, corners: [(F64, F64)]) {
  drag_through(tab, corners)
  tab.pointer_up()
}

pub fn tap_at(tab: BrowserTab, column: F64, row: F64) { draw(tab, [(column, row)]) }

pub fn skip_to_score(tab: BrowserTab) {
  tab.click("Call the storm")
  tab.click("Skip to the score")
}

pub fn storm_score(tab: BrowserTab) -> Text {
  skip_to_score(tab)
  tab.texts(css(".score")).join(" ")
}

// Opens a map, draws a line, and waits for the debrief.
pub fn open_debrief(address: Str, line: [(F64, F64)]) -> BrowserTab {
  tab = open_map(address)
  draw(tab, line)
  skip_to_score(tab)
  tab
}

// Goes to a map, and reads its score if one shows.
pub fn score_at(tab: BrowserTab, address: Str) -> List<Text> {
  visit_map(tab, address)
  tab.texts(css(".score"))
}
