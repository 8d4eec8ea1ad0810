// The height that shows for the place under the pointer.
import test_tabs { css, wait }
import ../../land/readings { describe_spot }
import ../helpers/player { open_map, pixel_of, point_to }
import ../helpers/samples { first_map }

with test_tabs

test "the altimeter gives the height under the pointer" {
  set_time_limit(3m)
  tab = open_map()
  point_to(tab, 100.5, 40.5)
  millimeters = first_map().terrain.heights[40 * 160 + 100]
  expect tab.texts(css("#altimeter")) == ["{((millimeters + 500) / 1000).with_commas()} m"]
  point_to(tab, 158.5, 40.5)
  expect tab.texts(css("#altimeter")) == ["Eastern Sea"]
}

test "the altimeter follows the map as it's scrolled under the pointer" {
  set_time_limit(3m)
  tab = open_map()
  tab.click("Zoom in")
  tab.scroll_by(css("#map"), 2000.0, 0.0)
  point_to(tab, 158.0, 60.0)
  expect tab.texts(css("#altimeter")) == ["Eastern Sea"]
  tab.scroll_by(css("#map"), -2000.0, 0.0)
  expect tab.texts(css("#altimeter")) != ["Eastern Sea"]
}

test "the altimeter describes what's drawn under the pointer, however the map came to be there" {
  set_time_limit(3m)
  drainage = first_map()
  tab = open_map()
  tab.click("Lakeland")
  wait(1s)
  tab.press_in(css("#map"), "down")
  tab.back()
  wait(1s)

  // The pointer rests in the frame's middle, a little off the corner of a cell.
  (x, y) = pixel_of(tab, 80.4, 60.4)
  var wrong = List<Text>()
  for move in ["back", "+", "wheel", "+", "wheel", "-", "-"] {
    match move {
      "back" => tab.point_at(css("#map"), x, y)
      "wheel" => tab.scroll_by(css("#map"), 131.0, -77.0)
      else => tab.press_in(css("#map"), move)
    }

    (frame, relief) = (tab.bounding_box(css("#map")), tab.bounding_box(css("#relief")))
    column = ((frame.x + x - relief.x) / relief.width * 160.0).floor().to_int_clamped()
    row = ((frame.y + y - relief.y) / relief.height * 120.0).floor().to_int_clamped()
    spot = describe_spot(drainage, row * 160 + column)
    if tab.texts(css("#altimeter")) != [spot] { wrong.push(move) }
  }

  expect wrong == []
}
