// Water that's too shallow to be called a lake.
import test_tabs { css }
import ./page_tests/helpers/player { open_map, point_to, tap_at }
import ./page_tests/helpers/screen { color_of }

with test_tabs

test "a shallow pond is painted as land, as the altimeter has it" {
  set_time_limit(3m)
  tab = open_map("/?country=lakeland&map=12")
  point_to(tab, 114.5, 41.5)
  expect tab.texts(css("#altimeter")) == ["64 m"]
  color = color_of(tab, "#relief", 114.5, 41.5)
  expect color.g > color.b + 20
}

test "rain still runs out of a shallow pond" {
  set_time_limit(3m)
  tab = open_map("/?country=lakeland&map=23")
  tab.click("Test drop")
  tap_at(tab, 104.5, 39.5)
  expect tab.texts(css("#drop-news")) == ["Drop 1: From 203 m, it runs 28.9 km to the Eastern Sea."]
  color = color_of(tab, "#relief", 104.5, 39.5)
  expect color.g > color.b + 20
}
