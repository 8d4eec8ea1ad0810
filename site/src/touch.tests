// What a second touch does to the stroke that's being drawn.
import test_tabs { css }
import ./app
import ./player { open_map, pixel_of, slide_to, storm_score, touch_at, zoom_of }

with test_tabs

test "a resting palm doesn't throw a long stroke away" {
  set_time_limit(3m)
  tab = open_map()
  touch_at(tab, 80.0, 0.5)
  slide_to(tab, 80.0, 100.0)
  touch_at(tab, 120.0, 110.0, finger: 2)
  slide_to(tab, 140.0, 90.0, finger: 2)
  slide_to(tab, 80.0, 119.5)
  tab.finger_up()
  slide_to(tab, 100.0, 60.0, finger: 2)
  tab.finger_up(finger: 2)
  expect tab.bounding_box(css("#relief")) == tab.bounding_box(css("#map"))

  tab.click("Undo")
  expect tab.is_disabled("Clear") and tab.is_disabled("Undo")
  tab.click("Redo")
  expect storm_score(tab) == "12,900"
}

test "a second finger turns a stroke that has hardly begun into a pinch" {
  set_time_limit(3m)
  tab = open_map()
  (x, y) = pixel_of(tab, 70.0, 60.0)
  tab.finger_down(css("#map"), x, y)
  tab.finger_move(css("#map"), x - 10.0, y)
  touch_at(tab, 90.0, 60.0, finger: 2)
  slide_to(tab, 60.0, 60.0)
  slide_to(tab, 100.0, 60.0, finger: 2)
  tab.finger_up()
  tab.finger_up(finger: 2)
  expect zoom_of(tab) > 1.5 and tab.is_disabled("Clear") and tab.is_disabled("Undo")
}
