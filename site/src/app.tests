import test_tabs { css, wait }
import ./land/atlas { MapId }
import ./land/landscape { landscape }
import ./page_tests/helpers/player { draw, open_map }
import ./page_tests/helpers/samples { down_column_80, first_map }
import ./page_tests/helpers/screen { color_of, tint_at }
import ./paint/relief

with test_tabs

test "the map has a sea on either side, and nothing is claimed at first" {
  set_time_limit(3m)
  tab = open_map()
  for column in [1.0, 159.0] {
    sea = color_of(tab, "#relief", column, 60.0)
    expect sea.b > sea.r + 30
  }

  expect tab.bounding_box(css("#relief")) == tab.bounding_box(css(".frame"))
  expect tint_at(tab, 60.0, 60.0) == "none"
  expect tab.is_disabled("Undo") and tab.is_disabled("Redo") and tab.is_disabled("Clear")
}

test "the relief that's shown is the picture of the land that's scored" {
  set_time_limit(3m)
  tab = open_map("/?country=highlands&map=777")
  bytes = relief.pixels(landscape(MapId { country: :highlands, number: 777 }))
  for i in 0..48 {
    (x, y) = (i % 8 * 200 + 95, i / 8 * 200 + 105)
    color = color_of(tab, "#relief", (F64(x) + 0.5) / 10.0, (F64(y) + 0.5) / 10.0)
    at = (y * 1600 + x) * 4
    expect [color.r, color.g, color.b] == bytes[at..at + 3].map(byte => Int(byte))
  }
}

test "the highest summit is marked with its height" {
  set_time_limit(3m)
  tab = open_map()
  top = first_map().terrain.heights[5 * 160..115 * 160].max() else 0
  expect tab.texts(css(".summit"))[0] == ((top + 500) / 1000).with_commas()
  expect tab.texts(css("text.sea")) == ["Western Sea", "Eastern Sea"]
}

test "the page fits a small phone, and the storm is in sight when it's called" {
  set_time_limit(3m)
  tab = open_map()
  tab.set_frame_rate(4)
  tab.resize(360, 480)
  draw(tab, down_column_80)
  expect not tab.overflows_horizontally(css("html"))
  expect tab.bounding_box(css("#map")).width > 330.0
  tab.click("Call the storm")
  wait(1s)
  expect tab.bounding_box(css("#map")).y > -1.0
}

test "random clicks, keys and reloads never break the page" {
  set_time_limit(5m)
  tab = open_map()
  tab.set_frame_rate(2)
  draw(tab, down_column_80)
  tab.run_random_steps(25)
  expect tab.is_visible(css("#map-name"))
}
