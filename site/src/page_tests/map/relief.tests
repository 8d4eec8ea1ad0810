// The printed map, on which water that's too shallow to be called a lake is land.
import test_tabs { css }
import ../../land/atlas { MapId }
import ../../land/landscape { landscape }
import ../../paint/relief
import ../helpers/player { open_map, point_to, tap_at }
import ../helpers/screen { color_of, tint_at }

with test_tabs

test "the map has a sea on either side, and nothing is claimed at first" {
  set_time_limit(3m)
  tab = open_map()
  for column in [1.0, 159.0] {
    sea = color_of(tab, "#relief", column, 60.0)
    expect sea.b > sea.r + 30
  }

  expect tab.bounding_box(css("#relief")) == tab.bounding_box(css(".frame"))
  expect tint_at(tab, 60.0, 60.0) == "none"
  expect tab.is_disabled("Undo") and tab.is_disabled("Redo") and tab.is_disabled("Clear")
}

test "the relief that's shown is the picture of the land that's scored" {
  set_time_limit(3m)
  tab = open_map("/?country=highlands&map=777")
  bytes = relief.pixels(landscape(MapId { country: :highlands, number: 777 }))
  for i in 0..48 {
    (x, y) = (i % 8 * 200 + 95, i / 8 * 200 + 105)
    color = color_of(tab, "#relief", (F64(x) + 0.5) / 10.0, (F64(y) + 0.5) / 10.0)
    at = (y * 1600 + x) * 4
    expect [color.r, color.g, color.b] == bytes[at..at + 3].map(byte => Int(byte))
  }
}

test "a shallow pond is painted as land, as the altimeter has it" {
  set_time_limit(3m)
  tab = open_map("/?country=lakeland&map=12")
  point_to(tab, 114.5, 41.5)
  expect tab.texts(css("#altimeter")) == ["64 m"]
  color = color_of(tab, "#relief", 114.5, 41.5)
  expect color.g > color.b + 20
}

test "rain still runs out of a shallow pond" {
  set_time_limit(3m)
  tab = open_map("/?country=lakeland&map=23")
  tab.click("Test drop")
  tap_at(tab, 104.5, 39.5)
  expect tab.texts(css("#drop-news")) == ["Drop 1: From 203 m, it runs 28.9 km to the Eastern Sea."]
  color = color_of(tab, "#relief", 104.5, 39.5)
  expect color.g > color.b + 20
}
