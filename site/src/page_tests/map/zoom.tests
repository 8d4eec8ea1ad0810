// Zooming and moving the map.
import test_tabs { css }
import ../helpers/player { open_map, pixel_of, tap_at }
import ../helpers/screen { zoom_of }

with test_tabs

test "a drop lands under the pointer when the map is zoomed and moved" {
  set_time_limit(3m)
  tab = open_map()
  frame = tab.bounding_box(css("#map"))
  expect tab.bounding_box(css(".scale")).width.is_near(frame.width / 8.0, 1.0)
  tab.click("Zoom in")
  expect zoom_of(tab).is_near(2.0, 0.01) and tab.is_visible("5 km")
  expect tab.bounding_box(css(".scale")).width.is_near(frame.width / 8.0, 1.0)

  // The frame now shows columns 40 to 120, and rows 60 to 120.
  tab.scroll_by(css("#map"), 0.0, 2000.0)
  tab.click("Test drop")
  tap_at(tab, 41.0, 21.0)
  path = tab.attribute(css(".stream"), "d") else ""
  expect path.starts_with("M{60 * 16 + 8} {70 * 16 + 8} ")
}

test "a pinch zooms the map, and neither draws nor spends a drop" {
  set_time_limit(3m)
  tab = open_map()
  (x, y) = pixel_of(tab, 80.0, 60.0)
  for tool in ["Pencil", "Test drop"] {
    tab.click(tool)
    before = zoom_of(tab)
    tab.finger_down(css("#map"), x - 50.0, y)
    tab.finger_down(css("#map"), x + 50.0, y, finger: 2)
    tab.finger_move(css("#map"), x + 110.0, y, finger: 2)
    tab.finger_up(finger: 2)
    tab.finger_move(css("#map"), x - 50.0, y + 40.0)
    tab.finger_up()
    expect zoom_of(tab) > before * 1.3
  }

  expect tab.is_disabled("Clear") and tab.is_visible("5 left")
}

test "the storm is shown on the whole map" {
  set_time_limit(3m)
  tab = open_map()
  tab.click("Zoom in")
  tap_at(tab, 80.0, 60.0)
  tab.click("Call the storm")
  expect zoom_of(tab).is_near(1.0, 0.01)
}

test "zooming in by the keyboard keeps the crosshair in sight" {
  set_time_limit(3m)
  tab = open_map()
  tab.focus(css("#map"))
  for key in ["shift+down", "+"] { tab.press(key) }
  expect tab.bounding_box(css(".crosshair")).overlaps(tab.bounding_box(css("#map")))
}

test "the crosshair is in sight after every key, all round the map" {
  set_time_limit(3m)
  tab = open_map()
  tab.focus(css("#map"))
  frame = tab.bounding_box(css("#map"))
  for (way, presses) in [("left", 16), ("down", 24), ("right", 32), ("up", 12)] {
    for _ in 0..presses { tab.press("shift+{way}") }
    for key in ["+", "=", "enter", way, "-", "-"] {
      tab.press(key)
      aim = tab.bounding_box(css(".crosshair"))
      expect 0.0 < aim.x + aim.width / 2.0 - frame.x < frame.width
      expect 0.0 < aim.y + aim.height / 2.0 - frame.y < frame.height
    }
  }
}
