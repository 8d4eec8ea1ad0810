// Where a test drop can be spent, and the route that it shows.
import test_tabs { css, role }
import ../../land/journey { Journey }
import ../helpers/player { draw, open_map, tap_at }
import ../helpers/samples { first_map }
import ../helpers/screen { tint_at }

with test_tabs

test "a test drop shows its route from where it was put to its sea" {
  set_time_limit(3m)
  tab = open_map()
  tab.click("Test drop")
  tap_at(tab, 60.5, 50.5)
  tap_at(tab, 110.5, 80.5)
  expect tab.is_visible("3 left") and tint_at(tab, 60.0, 60.0) == "none"
  expect tab.is_visible(role(:img, "Drop 1 ran west"))
    and tab.is_visible(role(:img, "Drop 2 ran east"))

  drainage = first_map()
  start = 80 * 160 + 110
  expect tab.texts(css("#drop-news")) == ["Drop 2: {Journey(drainage, start).story()}"]
  expect tab.count(css(".profile.east")) == 1 and tab.texts(css(".pin")) == ["1", "2"]

  // Each curve bends round a cell's center, and ends halfway to the next one's.
  centers = drainage.route(start).map(cell => (cell % 160 * 16 + 8, cell / 160 * 16 + 8))
  curves = List.filled_by(centers.size, i => {
    ((x, y), (next_x, next_y)) = (centers[i], centers[min(i + 1, centers.size - 1)])
    "Q{x} {y} {(x + next_x) / 2} {(y + next_y) / 2}"
  })

  expect tab.attribute(css(".test-drop.east .stream"), "d") == "M1768 1288 {curves.join(" ")}"
}

test "no drop is spent on the sea, on a tested cell or by a drag" {
  set_time_limit(3m)
  tab = open_map()
  tab.click("Test drop")
  tap_at(tab, 1.5, 50.5)
  expect tab.has_text(css("#drop-news"), "That's the sea") and tab.is_visible("5 left")
  tap_at(tab, 60.5, 50.5)
  tap_at(tab, 60.5, 50.5)
  expect tab.has_text(css("#drop-news"), "tested that very spot")
  draw(tab, [(70.0, 30.0), (70.0, 60.0)])
  expect tab.is_visible("4 left")
}
