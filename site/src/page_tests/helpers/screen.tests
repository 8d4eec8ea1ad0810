// Reading back what the page shows. Places are in cells from the north-west corner.
import test_tabs { BoundingBox, BrowserTab, TestColor, css }
import ./player { pixel_of }

pub fn color_of(tab: BrowserTab, canvas: Str, column: F64, row: F64) -> TestColor {
  (x, y) = pixel_of(tab, column, row)
  tab.color_at(css(canvas), x, y)
}

// The side that a place is tinted for.
pub fn tint_at(tab: BrowserTab, column: F64, row: F64) -> Text {
  color = color_of(tab, "#marks", column, row)
  if color.a == 0 { "none" } else if color.b > color.r { "west" } else { "east" }
}

pub fn is_marked_wrong(color: TestColor) -> Bool {
  color.a > 140 and color.g < 50 and color.r > 150
}

pub fn zoom_of(tab: BrowserTab) -> F64 {
  tab.bounding_box(css("#relief")).width / tab.bounding_box(css("#map")).width
}

// Where the center of a cell is in the window, at any zoom.
pub fn spot_of(tab: BrowserTab, column: Int, row: Int) -> (F64, F64) {
  box = tab.bounding_box(css("#relief"))
  (box.x + (F64(column) + 0.5) / 160.0 * box.width, box.y + (F64(row) + 0.5) / 120.0 * box.height)
}

pub fn is_inside(inner: BoundingBox, outer: BoundingBox) -> Bool {
  inner.x >= outer.x - 1.0
    and inner.y >= outer.y - 1.0
    and inner.x + inner.width <= outer.x + outer.width + 1.0
    and inner.y + inner.height <= outer.y + outer.height + 1.0
}

// A letter's entry in the debrief.
pub fn entry(letter: Str) -> Text { css("#debrief li:nth-child({letter[0] - 'A' + 1}) button") }

pub fn listed(tab: BrowserTab) -> List<Text> { tab.texts(css("#debrief li, #debrief p")) }

// Each entry's letter and number of cells, such as "A 103".
pub fn sizes(tab: BrowserTab) -> List<Text> {
  tab.texts(css("#debrief li")).map(entry => entry.cut_text(" cell").0)
}

pub fn is_in_hand(tab: BrowserTab, tool: Str) -> Bool {
  tab.attribute(tool, "aria-pressed") == "true"
}
