// That the line and the true divide keep their thickness on screen, and their place on the map.
import test_tabs { BrowserTab, TestColor, css }
import ../helpers/player { draw, open_map, storm_score, tap_at }
import ../helpers/samples { down_column_80 }
import ../helpers/screen { color_of, entry, is_marked_wrong, spot_of, zoom_of }

with test_tabs

// A canvas's color this many screen pixels east of a cell's center, at any zoom.
fn color_by(tab: BrowserTab, canvas: Str, column: Int, row: Int, east: F64) -> TestColor {
  (x, y) = spot_of(tab, column, row)
  box = tab.bounding_box(css(canvas))
  tab.color_at(css(canvas), x - box.x + east, y - box.y)
}

// How many screen pixels are painted across a line that runs down the west side of a cell.
fn thickness(tab: BrowserTab, column: Int, row: Int) -> F64 {
  (x, y) = spot_of(tab, column, row)
  box = tab.bounding_box(css("#lines"))
  side = (x + spot_of(tab, column - 1, row).0) / 2.0 - box.x
  var painted = 0.0
  for quarter in -16..16 {
    painted += F64(tab.color_at(css("#lines"), side + F64(quarter) / 4.0, y - box.y).a) / 255.0
  }

  painted / 4.0
}

fn open_highlands() -> BrowserTab {
  tab = open_map("/?country=highlands&map=6961")
  tab.resize(1280, 800)
  tab
}

test "at the greatest zoom, a patch that's one cell wide shows between the two lines" {
  set_time_limit(3m)
  tab = open_highlands()
  draw(tab, down_column_80)
  expect storm_score(tab) == "13,793"
  (line, divide) = (thickness(tab, 80, 97), thickness(tab, 86, 97))
  expect line.is_near(3.3, 0.3) and divide.is_near(4.5, 0.3)
  tab.click(entry("D"))
  expect zoom_of(tab).is_near(4.0, 0.01)
  expect thickness(tab, 80, 78).is_near(line, 0.3) and thickness(tab, 81, 78).is_near(divide, 0.3)
  for east in [-8.0, 0.0, 8.0] {
    expect is_marked_wrong(color_by(tab, "#marks", 80, 78, east))
    expect color_by(tab, "#lines", 80, 78, east).a == 0
  }
}

test "the line keeps its thickness as the map is zoomed and moved, before the storm and in it" {
  set_time_limit(3m)
  tab = open_highlands()
  tab.set_frame_rate(2)
  draw(tab, down_column_80)
  for (is_raining, wanted) in [(false, 5.0), (true, 3.3)] {
    if is_raining { tab.click("Call the storm") }
    expect thickness(tab, 80, 60).is_near(wanted, 0.3)
    for _ in 0..2 {
      tab.click("Zoom in")
      expect thickness(tab, 80, 60).is_near(wanted, 0.3)
      tab.scroll_by(css("#map"), 53.0, -31.0)
      expect thickness(tab, 80, 60).is_near(wanted, 0.3)
    }
  }
}

test "the true divide is only painted with the score" {
  set_time_limit(3m)
  tab = open_highlands()
  tab.set_frame_rate(2)
  draw(tab, down_column_80)
  skip = "Skip to the score"
  for button in ["Call the storm", skip, "Replay", skip, "Try again"] {
    tab.click(button)
    expect (color_of(tab, "#lines", 86.0, 97.5).a > 0) == (button == skip)
  }

  tab.click("Clear")
  expect color_of(tab, "#lines", 80.0, 97.5).a == 0
}

test "a ring keeps its size, and stays on its end of the line" {
  set_time_limit(3m)
  tab = open_highlands()
  tap_at(tab, 83.5, 55.5)
  for step in 0..3 {
    if step > 0 {
      tab.click("Zoom in")
      tab.scroll_by(css("#map"), 0.0, -31.0)
    }

    expect color_by(tab, "#lines", 83, 55, 5.6) == TestColor { r: 27, g: 31, b: 42, a: 255 }
    expect color_by(tab, "#lines", 83, 55, 9.0).a == 0
  }
}
