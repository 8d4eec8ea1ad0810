// Which map the page opens.
import test_tabs { css, wait }
import ../../labels/labels { summits }
import ../../land/atlas { MapId }
import ../../land/landscape { landscape }
import ../helpers/player { draw, open_map, skip_to_score, storm_score, tap_at }
import ../helpers/samples { down_column_80, slip, stepped_line }
import ../helpers/screen { is_in_hand, tint_at, zoom_of }

with test_tabs

test "a link opens its own map, and can be copied" {
  set_time_limit(3m)
  tab = open_map("/?country=lakeland&map=42")
  expect tab.is_visible("Lakeland no. 42")
  tab.click("Copy link")
  expect (tab.copied() else "").ends_with("/?country=lakeland&map=42")

  draw(tab, stepped_line)
  skip_to_score(tab)
  land = landscape(MapId { country: :lakeland, number: 42 }).terrain.land_count()
  expect tab.has_text(css("#score"), "of {land.with_commas()} cells")
}

// The fingerprints in landscape.tests are taken natively, and this ties the browser's maps to them.
test "the browser makes the very map that a link names" {
  set_time_limit(3m)
  (name, id) = each(
    ("country=highlands&map=4096", MapId { country: :highlands, number: 4096 }),
    ("country=lakeland&map=99999", MapId { country: :lakeland, number: 99_999 }),
  )

  tab = open_map("/?{name}")
  drainage = landscape(id)
  meters = summits(drainage.terrain).map(cell => (drainage.terrain.heights[cell] + 500) / 1000)
  expect tab.texts(css(".summit")) == meters.map(height => height.with_commas())

  draw(tab, down_column_80)
  right = drainage.order.count(cell => {
    drainage.terrain.is_land(cell) and (cell % 160 < 80) == (drainage.sea_of(cell) == :west)
  })

  expect storm_score(tab) == right.with_commas()
}

test "an address that names no map opens the first" {
  set_time_limit(3m)
  expect open_map("/?country=moon&map=100000").is_visible("Sierra no. 1")
}

test "a new map starts afresh, even in a storm, and Back finds the old round" {
  set_time_limit(3m)
  tab = open_map()
  draw(tab, stepped_line)
  tab.click("Call the storm")
  tab.click("New map")
  wait(1s)
  expect not tab.is_visible("Sierra no. 1") and tab.count(css("#rain")) == 0
  expect tint_at(tab, 60.0, 30.0) == "none" and tab.is_disabled("Undo")
  tab.back()
  wait(1s)
  expect tab.is_visible("Sierra no. 1") and tab.is_visible(css(".score"))
}

test "a change of map resets the tool, the zoom, Undo and the panel's hints" {
  set_time_limit(3m)
  tab = open_map("/?country=sierra&map=1")
  draw(tab, down_column_80)
  draw(tab, slip)
  tab.click("Test drop")
  tap_at(tab, 1.5, 50.5)
  tab.click("Zoom in")
  hints = ["too far off", "That's the sea"]
  expect hints.all(hint => tab.has_text(css(".panel"), hint))
  for name in ["Lakeland no. 1", "Sierra no. 1"] {
    if name == "Lakeland no. 1" { tab.click("Lakeland") } else { tab.back() }
    wait(1s)
    expect tab.is_visible(name) and is_in_hand(tab, "Pencil") and tab.is_disabled("Undo")
    expect zoom_of(tab).is_near(1.0, 0.01)
    expect not hints.any(hint => tab.has_text(css(".panel"), hint))
  }

  expect storm_score(tab) == "12,900"
}
