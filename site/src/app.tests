// The page as a whole. Each rule's tests are in page_tests, under its subject.
import test_tabs { css, role, wait }
import ./formats/legs { legs_of }
import ./page_tests/helpers/links { anns_link }
import ./page_tests/helpers/player { draw, open_map, storm_score }
import ./page_tests/helpers/samples { down_column_80, rough_line }
import ./page_tests/helpers/saved { saved_round }
import ./page_tests/helpers/screen { tint_at }

with test_tabs

test "a whole round can be played with the keyboard" {
  set_time_limit(3m)
  tab = open_map()
  tab.focus(css("#map"))
  for key in ["shift+left", "shift+left", "enter"] { tab.press(key) }
  expect tint_at(tab, 68.0, 60.0) == "west" and tint_at(tab, 73.0, 60.0) == "east"
  tab.press("ctrl+z")
  expect tint_at(tab, 68.0, 60.0) == "none"
  for key in ["ctrl+shift+z", "t", "shift+down", "right", "space"] { tab.press(key) }
  expect (tab.attribute(css(".stream"), "d") else "").starts_with("M{71 * 16 + 8} {5 * 16 + 8} ")

  tab.press_in("Call the storm", "enter")
  expect tab.is_focused("Skip to the score")
  tab.press("enter")
  expect tab.is_focused(css("#score"))
}

test "README.md's example scores as it says" {
  set_time_limit(3m)
  tab = open_map(anns_link)
  corners = rough_line.map(((column, row)) => (column * 16.0, row * 16.0))
  expect legs_of(saved_round(tab).line).map(leg => (F64(leg.to.x), F64(leg.to.y))) == corners
  expect storm_score(tab) == "13,706" and tab.texts(css("#score h2")) == ["Ridge walker"]
  expect tab.has_text(css("#score"), "of 14,247 cells on the correct side (96.2%)")
}

test "the help opens and closes" {
  set_time_limit(3m)
  tab = open_map()
  tab.click("How to tell")
  expect tab.has_text(role(:dialog), "A lake fills until it spills")
  expect tab.has_text(role(:dialog), "D puts the pencil down")
  tab.click("Back to the map")
  expect tab.count(role(:dialog)) == 0
}

test "on a small phone, the help opens at its top" {
  set_time_limit(3m)
  tab = open_map()
  for (width, height) in [(375, 667), (320, 480)] {
    tab.resize(width, height)
    tab.click("How to tell")
    heading = tab.bounding_box(role(:heading, "How to find a divide"))
    expect heading.y >= tab.bounding_box(role(:dialog)).y and heading.y < 100.0
    tab.press("escape")
    expect tab.count(css("dialog")) == 0 and tab.is_focused("How to tell")
  }
}

test "the page fits a small phone, and the storm is in sight when it's called" {
  set_time_limit(3m)
  tab = open_map()
  tab.set_frame_rate(4)
  tab.resize(360, 480)
  draw(tab, down_column_80)
  expect not tab.overflows_horizontally(css("html"))
  expect tab.bounding_box(css("#map")).width > 330.0
  tab.click("Call the storm")
  wait(1s)
  expect tab.bounding_box(css("#map")).y > -1.0
}

test "random clicks, keys and reloads never break the page" {
  set_time_limit(5m)
  tab = open_map()
  tab.set_frame_rate(2)
  draw(tab, down_column_80)
  tab.run_random_steps(25)
  expect tab.is_visible(css("#map-name"))
}
