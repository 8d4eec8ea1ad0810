import test_tabs { css, role }
import ./app
import ./land/atlas { MapId }
import ./land/journey { Journey }
import ./land/landscape { landscape }
import ./player { draw, open_map, tap_at, tint_at }

with test_tabs

test "a test drop shows its route from where it was put to its sea" {
  set_time_limit(3m)
  tab = open_map()
  tab.click("Test drop")
  tap_at(tab, 60.5, 50.5)
  tap_at(tab, 110.5, 80.5)
  expect tab.is_visible("3 left") and tint_at(tab, 60.0, 60.0) == "none"
  expect tab.is_visible(role(:img, "Drop 1 ran west"))
    and tab.is_visible(role(:img, "Drop 2 ran east"))

  drainage = landscape(MapId { country: :sierra, number: 1 })
  start = 80 * 160 + 110
  expect tab.texts(css("#drop-news")) == ["Drop 2: {Journey(drainage, start).story()}"]
  expect tab.count(css(".profile.east")) == 1 and tab.texts(css(".pin")) == ["1", "2"]
  path = tab.attribute(css(".test-drop.east .stream"), "d") else ""
  turns = path.words().list().filter_map(word => word.strip_prefix("Q")?.to_int())
  expect turns == drainage.route(start).map(cell => cell % 160 * 16 + 8)
  expect path.starts_with("M1768 1288 ")
}

test "no drop is spent on the sea, on a tested cell or by a drag" {
  set_time_limit(3m)
  tab = open_map()
  tab.click("Test drop")
  tap_at(tab, 1.5, 50.5)
  expect tab.has_text(css("#drop-news"), "That's the sea") and tab.is_visible("5 left")
  tap_at(tab, 60.5, 50.5)
  tap_at(tab, 60.5, 50.5)
  expect tab.has_text(css("#drop-news"), "tested that very spot")
  draw(tab, [(70.0, 30.0), (70.0, 60.0)])
  expect tab.is_visible("4 left")
}

test "the fifth drop hands back the pencil, and Undo doesn't refund one" {
  set_time_limit(3m)
  tab = open_map()
  tab.click("Test drop")
  for row in [20.5, 30.5, 40.5, 50.5, 60.5] { tap_at(tab, 70.5, row) }
  expect tab.is_disabled("Test drop") and tab.attribute("Pencil", "aria-pressed") == "true"
  expect tint_at(tab, 60.0, 60.0) == "none"
  tap_at(tab, 70.5, 70.5)
  expect tint_at(tab, 60.0, 60.0) == "west"
  tab.click("Undo")
  expect tab.is_visible("0 left") and tab.count(css(".test-drop")) == 5
}
