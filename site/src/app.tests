import test_tabs { BrowserTab, css, wait }
import ./land/atlas { MapId }
import ./land/landscape { landscape }
import ./page_tests/helpers/player { color_of, draw, open_map, pixel_of, point_to, tap_at, tint_at }
import ./page_tests/helpers/samples { down_column_80, first_map }
import ./page_tests/helpers/saved { saved_round }
import ./paint/relief
import ./rules/round { Round }

with test_tabs

// The pointer is let go beyond the map's edge.
const down_the_middle = [(80.0, 0.5), (80.0, 125.0)]

test "the map has a sea on either side, and nothing is claimed at first" {
  set_time_limit(3m)
  tab = open_map()
  for column in [1.0, 159.0] {
    sea = color_of(tab, "#relief", column, 60.0)
    expect sea.b > sea.r + 30
  }

  expect tab.bounding_box(css("#relief")) == tab.bounding_box(css(".frame"))
  expect tint_at(tab, 60.0, 60.0) == "none"
  expect tab.is_disabled("Undo") and tab.is_disabled("Redo") and tab.is_disabled("Clear")
}

test "the relief that's shown is the picture of the land that's scored" {
  set_time_limit(3m)
  tab = open_map("/?country=highlands&map=777")
  bytes = relief.pixels(landscape(MapId { country: :highlands, number: 777 }))
  for i in 0..48 {
    (x, y) = (i % 8 * 200 + 95, i / 8 * 200 + 105)
    color = color_of(tab, "#relief", (F64(x) + 0.5) / 10.0, (F64(y) + 0.5) / 10.0)
    at = (y * 1600 + x) * 4
    expect [color.r, color.g, color.b] == bytes[at..at + 3].map(byte => Int(byte))
  }
}

test "a line tints the land on each side of it, and a stretch can be redrawn" {
  set_time_limit(3m)
  tab = open_map()
  draw(tab, down_the_middle)
  expect tint_at(tab, 78.0, 60.0) == "west" and tint_at(tab, 82.0, 60.0) == "east"
  expect tint_at(tab, 1.0, 60.0) == "none"
  expect color_of(tab, "#lines", 80.0, 60.0).a > 200
  expect tab.has_text(css("#line-hint"), "To change a stretch")

  draw(tab, [(80.0, 40.0), (110.0, 60.0), (80.0, 80.0)])
  expect tint_at(tab, 100.0, 60.0) == "west" and tint_at(tab, 100.0, 20.0) == "east"
}

test "taps add to the line, and its loose ends run on to the edges" {
  set_time_limit(3m)
  tab = open_map()
  tap_at(tab, 60.0, 30.0)
  tap_at(tab, 100.0, 70.0)
  expect tab.has_text(css("#line-hint"), "the dashes count")
  expect tint_at(tab, 65.0, 10.0) == "east" and tint_at(tab, 95.0, 110.0) == "west"
}

test "strokes and Clear can be undone and redone" {
  set_time_limit(3m)
  tab = open_map()
  draw(tab, down_the_middle)
  draw(tab, [(80.0, 40.0), (110.0, 60.0), (80.0, 80.0)])
  tab.click("Clear")
  expect tint_at(tab, 100.0, 60.0) == "none"
  tab.click("Undo")
  expect tint_at(tab, 100.0, 60.0) == "west"
  tab.click("Undo")
  expect tint_at(tab, 100.0, 60.0) == "east"
  tab.click("Redo")
  expect tint_at(tab, 100.0, 60.0) == "west"
}

test "a stroke shows as it's drawn, and is dropped if it's interrupted" {
  set_time_limit(3m)
  tab = open_map()
  (x, y) = pixel_of(tab, 80.0, 10.0)
  tab.finger_down(css("#map"), x, y)
  tab.finger_move(css("#map"), x, y + 200.0)
  expect tint_at(tab, 60.0, 60.0) == "west"
  tab.cancel_touch()
  expect tint_at(tab, 60.0, 60.0) == "none" and tab.is_disabled("Undo")
}

test "a nudge of the mouse doesn't bend the line that a finger is drawing" {
  set_time_limit(3m)
  tab = open_map()
  (x, y) = pixel_of(tab, 80.0, 0.5)
  tab.finger_down(css("#map"), x, y)
  tab.finger_move(css("#map"), x, y + 200.0)
  point_to(tab, 20.0, 38.5)
  tab.finger_move(css("#map"), x, y + 400.0)
  tab.finger_up()
  expect tint_at(tab, 70.0, 38.5) == "west"
}

type Fidget = nothing | hover | leave | right_click | release

// Draws a line with a finger while the mouse fidgets, and returns what was saved.
fn drawn_despite(tab: BrowserTab, fidget: Fidget) -> Round {
  (x, y) = pixel_of(tab, 80.0, 0.5)
  tab.hover(css("#map-name"))
  if fidget == :release { tab.pointer_down() }
  tab.finger_down(css("#map"), x, y)
  tab.finger_move(css("#map"), x, y + 200.0)
  if fidget != :nothing { point_to(tab, 20.0, 40.0) }
  match fidget {
    :nothing | :hover => {}
    :leave => tab.hover(css("h1"))
    :right_click => tab.right_click(css("#map"))
    :release => tab.pointer_up()
  }

  tab.finger_move(css("#map"), x + 50.0, y + 400.0)
  tab.finger_up()
  saved = saved_round(tab)
  tab.click("Clear")
  saved
}

test "a stroke is the same whatever another pointer does, short of pressing on the map" {
  set_time_limit(3m)
  tab = open_map()
  wanted = drawn_despite(tab, :nothing)
  expect not wanted.line.is_empty()
  expect Fidget.all.filter(fidget => drawn_despite(tab, fidget) != wanted) == []
}

test "the highest summit is marked with its height" {
  set_time_limit(3m)
  tab = open_map()
  top = first_map().terrain.heights[5 * 160..115 * 160].max() else 0
  expect tab.texts(css(".summit"))[0] == ((top + 500) / 1000).with_commas()
  expect tab.texts(css("text.sea")) == ["Western Sea", "Eastern Sea"]
}

test "the page fits a small phone, and the storm is in sight when it's called" {
  set_time_limit(3m)
  tab = open_map()
  tab.set_frame_rate(4)
  tab.resize(360, 480)
  draw(tab, down_column_80)
  expect not tab.overflows_horizontally(css("html"))
  expect tab.bounding_box(css("#map")).width > 330.0
  tab.click("Call the storm")
  wait(1s)
  expect tab.bounding_box(css("#map")).y > -1.0
}

test "random clicks, keys and reloads never break the page" {
  set_time_limit(5m)
  tab = open_map()
  tab.set_frame_rate(2)
  draw(tab, down_column_80)
  tab.run_random_steps(25)
  expect tab.is_visible(css("#map-name"))
}
