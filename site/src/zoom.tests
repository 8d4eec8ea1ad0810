import test_tabs { css, wait }
import ./land/journey { describe_spot }
import ./page_tests/helpers/player { open_map, pixel_of, point_to, tap_at }
import ./page_tests/helpers/samples { first_map }
import ./page_tests/helpers/screen { zoom_of }

with test_tabs

test "a drop lands under the pointer when the map is zoomed and moved" {
  set_time_limit(3m)
  tab = open_map()
  frame = tab.bounding_box(css("#map"))
  expect tab.bounding_box(css(".scale")).width.is_near(frame.width / 8.0, 1.0)
  tab.click("Zoom in")
  expect zoom_of(tab).is_near(2.0, 0.01) and tab.is_visible("5 km")
  expect tab.bounding_box(css(".scale")).width.is_near(frame.width / 8.0, 1.0)

  // The frame now shows columns 40 to 120, and rows 60 to 120.
  tab.scroll_by(css("#map"), 0.0, 2000.0)
  tab.click("Test drop")
  tap_at(tab, 41.0, 21.0)
  path = tab.attribute(css(".stream"), "d") else ""
  expect path.starts_with("M{60 * 16 + 8} {70 * 16 + 8} ")
}

test "a pinch zooms the map, and neither draws nor spends a drop" {
  set_time_limit(3m)
  tab = open_map()
  (x, y) = pixel_of(tab, 80.0, 60.0)
  for tool in ["Pencil", "Test drop"] {
    tab.click(tool)
    before = zoom_of(tab)
    tab.finger_down(css("#map"), x - 50.0, y)
    tab.finger_down(css("#map"), x + 50.0, y, finger: 2)
    tab.finger_move(css("#map"), x + 110.0, y, finger: 2)
    tab.finger_up(finger: 2)
    tab.finger_move(css("#map"), x - 50.0, y + 40.0)
    tab.finger_up()
    expect zoom_of(tab) > before * 1.3
  }

  expect tab.is_disabled("Clear") and tab.is_visible("5 left")
}

test "the storm is shown on the whole map" {
  set_time_limit(3m)
  tab = open_map()
  tab.click("Zoom in")
  tap_at(tab, 80.0, 60.0)
  tab.click("Call the storm")
  expect zoom_of(tab).is_near(1.0, 0.01)
}

test "the altimeter follows the map as it's scrolled under the pointer" {
  set_time_limit(3m)
  tab = open_map()
  tab.click("Zoom in")
  tab.scroll_by(css("#map"), 2000.0, 0.0)
  point_to(tab, 158.0, 60.0)
  expect tab.texts(css("#altimeter")) == ["Eastern Sea"]
  tab.scroll_by(css("#map"), -2000.0, 0.0)
  expect tab.texts(css("#altimeter")) != ["Eastern Sea"]
}

test "the altimeter describes what's drawn under the pointer, however the map came to be there" {
  set_time_limit(3m)
  drainage = first_map()
  tab = open_map()
  tab.click("Lakeland")
  wait(1s)
  tab.press_in(css("#map"), "down")
  tab.back()
  wait(1s)

  // The pointer rests in the frame's middle, a little off the corner of a cell.
  (x, y) = pixel_of(tab, 80.4, 60.4)
  var wrong = List<Text>()
  for move in ["back", "+", "wheel", "+", "wheel", "-", "-"] {
    match move {
      "back" => tab.point_at(css("#map"), x, y)
      "wheel" => tab.scroll_by(css("#map"), 131.0, -77.0)
      else => tab.press_in(css("#map"), move)
    }

    (frame, relief) = (tab.bounding_box(css("#map")), tab.bounding_box(css("#relief")))
    column = ((frame.x + x - relief.x) / relief.width * 160.0).floor().to_int_clamped()
    row = ((frame.y + y - relief.y) / relief.height * 120.0).floor().to_int_clamped()
    spot = describe_spot(drainage, row * 160 + column)
    if tab.texts(css("#altimeter")) != [spot] { wrong.push(move) }
  }

  expect wrong == []
}
