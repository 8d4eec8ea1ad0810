import test_tabs { css, role }
import ./page_tests/helpers/player { open_map, point_to }
import ./page_tests/helpers/samples { first_map }
import ./page_tests/helpers/screen { tint_at }

with test_tabs

test "a whole round can be played with the keyboard" {
  set_time_limit(3m)
  tab = open_map()
  tab.focus(css("#map"))
  for key in ["shift+left", "shift+left", "enter"] { tab.press(key) }
  expect tint_at(tab, 68.0, 60.0) == "west" and tint_at(tab, 73.0, 60.0) == "east"
  tab.press("ctrl+z")
  expect tint_at(tab, 68.0, 60.0) == "none"
  for key in ["ctrl+shift+z", "t", "shift+down", "right", "space"] { tab.press(key) }
  expect (tab.attribute(css(".stream"), "d") else "").starts_with("M{71 * 16 + 8} {5 * 16 + 8} ")

  tab.press_in("Call the storm", "enter")
  expect tab.is_focused("Skip to the score")
  tab.press("enter")
  expect tab.is_focused(css("#score"))
}

test "zooming in by the keyboard keeps the crosshair in sight" {
  set_time_limit(3m)
  tab = open_map()
  tab.focus(css("#map"))
  for key in ["shift+down", "+"] { tab.press(key) }
  expect tab.bounding_box(css(".crosshair")).overlaps(tab.bounding_box(css("#map")))
}

test "the crosshair is in sight after every key, all round the map" {
  set_time_limit(3m)
  tab = open_map()
  tab.focus(css("#map"))
  frame = tab.bounding_box(css("#map"))
  for (way, presses) in [("left", 16), ("down", 24), ("right", 32), ("up", 12)] {
    for _ in 0..presses { tab.press("shift+{way}") }
    for key in ["+", "=", "enter", way, "-", "-"] {
      tab.press(key)
      aim = tab.bounding_box(css(".crosshair"))
      expect 0.0 < aim.x + aim.width / 2.0 - frame.x < frame.width
      expect 0.0 < aim.y + aim.height / 2.0 - frame.y < frame.height
    }
  }
}

test "the altimeter gives the height under the pointer" {
  set_time_limit(3m)
  tab = open_map()
  point_to(tab, 100.5, 40.5)
  millimeters = first_map().terrain.heights[40 * 160 + 100]
  expect tab.texts(css("#altimeter")) == ["{((millimeters + 500) / 1000).with_commas()} m"]
  point_to(tab, 158.5, 40.5)
  expect tab.texts(css("#altimeter")) == ["Eastern Sea"]
}

test "the help opens and closes" {
  set_time_limit(3m)
  tab = open_map()
  tab.click("How to tell")
  expect tab.has_text(role(:dialog), "A lake fills until it spills")
  expect tab.has_text(role(:dialog), "D puts the pencil down")
  tab.click("Back to the map")
  expect tab.count(role(:dialog)) == 0
}
