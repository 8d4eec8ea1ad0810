// Drawing by the keys, with the pencil held down.
import test_tabs { BrowserTab, css }
import ./app
import ./player {
  down_column_80, drag_through, draw, open_map, point_to, slide_to, storm_score, tint_at, touch_at,
}

with test_tabs

fn go(tab: BrowserTab, way: Str, cells: Int) {
  for _ in 0..cells / 5 { tab.press("shift+{way}") }
  for _ in 0..cells % 5 { tab.press(way) }
}

// Draws down column 80, and goes three sides round a box to the east with the pencil still down.
fn open_in_a_stroke() -> BrowserTab {
  tab = open_map()
  tab.focus(css("#map"))
  for key in ["up", "enter"] { tab.press(key) }
  go(tab, "down", 119)
  tab.press("enter")
  go(tab, "up", 89)
  expect tab.count(css(".nib")) == 0
  tab.press("d")
  for (way, cells) in [("right", 15), ("down", 25), ("left", 15)] { go(tab, way, cells) }
  expect tab.count(css(".nib")) == 1 and tint_at(tab, 90.0, 40.0) == "west"
  tab
}

test "a stretch can be redrawn by the keys" {
  set_time_limit(3m)
  tab = open_in_a_stroke()
  tab.press(each("d", "enter"))
  expect tab.count(css(".nib")) == 0 and tab.count(css(".crosshair")) == 1
  expect storm_score(tab) == "13,245"
  expect tab.texts(css(".outcome dd"))[..2] == ["694", "308"]
}

test "Escape, leaving the map or one Undo takes the keys' stroke away" {
  set_time_limit(3m)
  keys: List<Text> = each(["escape"], ["tab"], ["d", "ctrl+z"])
  tab = open_in_a_stroke()
  for key in keys { tab.press(key) }
  expect tab.count(css(".nib")) == 0 and tint_at(tab, 90.0, 40.0) == "east"
  expect storm_score(tab) == "12,900"
}

test "D brings out the crosshair, takes Shift, and doesn't repeat" {
  set_time_limit(3m)
  tab = open_map()
  tab.focus(css("#map"))
  tab.key_down("d")
  tab.key_repeat("d")
  tab.key_up("d")
  expect tab.count(css(".crosshair.down")) == 1
  go(tab, "down", 10)
  tab.press("shift+d")
  expect tab.count(css(".crosshair.down")) == 0 and tab.is_enabled("Clear")
}

test "D does nothing with Test drop in hand, away from the map, or after the storm" {
  set_time_limit(3m)
  tab = open_map()
  draw(tab, down_column_80)
  tab.press_in("Pencil", "d")
  expect tab.count(css(".crosshair")) == 0
  for key in ["t", "d"] { tab.press_in(css("#map"), key) }
  expect tab.count(css(".crosshair")) == 0 and tab.is_visible("5 left")
  tab.click("Pencil")
  expect storm_score(tab) == "12,900"
  tab.press_in(css("#map"), "d")
  expect tab.count(css(".crosshair")) == 0
}

test "the mouse and a palm leave the keys' stroke alone" {
  set_time_limit(3m)
  tab = open_in_a_stroke()
  point_to(tab, 20.0, 40.0)
  draw(tab, [(120.0, 20.0), (130.0, 100.0)])
  touch_at(tab, 40.0, 100.0)
  tab.cancel_touch()
  touch_at(tab, 40.0, 100.0)
  tab.press("d")
  slide_to(tab, 75.0, 70.0)
  tab.finger_up()
  expect storm_score(tab) == "13,245"
}

test "the mouse takes the pencil from keys that have hardly moved it, and they can't take it back" {
  set_time_limit(3m)
  tab = open_map()
  tab.press_in(css("#map"), "d")
  go(tab, "right", 7)
  drag_through(tab, [(80.0, 0.5), (80.0, 60.0)])
  for key in ["d", "shift+left", "enter", "escape"] { tab.press(key) }
  point_to(tab, 80.0, 119.5)
  tab.pointer_up()
  expect storm_score(tab) == "12,900"
}
