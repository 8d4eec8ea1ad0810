// Drawing by the keys, with the pencil held down.
import test_tabs { BrowserTab, css }
import ../../land/atlas { sheet }
import ../../rules/guess
import ../../rules/terrain { Sea }
import ../helpers/devices { Device, draw_by, go, slide_to, touch_at }
import ../helpers/player { drag_through, draw, open_map, point_to, storm_score }
import ../helpers/samples { down_column_80 }
import ../helpers/saved { saved_round }
import ../helpers/screen { tint_at }

with test_tabs

// Draws down column 80, and goes three sides round a box to the east with the pencil still down.
fn open_in_a_stroke() -> BrowserTab {
  tab = open_map()
  tab.focus(css("#map"))
  for key in ["up", "enter"] { tab.press(key) }
  go(tab, "down", 119)
  tab.press("enter")
  go(tab, "up", 89)
  expect tab.count(css(".nib")) == 0
  tab.press("d")
  for (way, cells) in [("right", 15), ("down", 25), ("left", 15)] { go(tab, way, cells) }
  expect tab.count(css(".nib")) == 1 and tint_at(tab, 90.0, 40.0) == "west"
  tab
}

test "a stretch can be redrawn by the keys" {
  set_time_limit(3m)
  tab = open_in_a_stroke()
  tab.press(each("d", "enter"))
  expect tab.count(css(".nib")) == 0 and tab.count(css(".crosshair")) == 1
  expect storm_score(tab) == "13,245"
  expect tab.texts(css(".outcome dd"))[..2] == ["694", "308"]
}

test "Escape, leaving the map or one Undo takes the keys' stroke away" {
  set_time_limit(3m)
  keys: List<Text> = each(["escape"], ["tab"], ["d", "ctrl+z"])
  tab = open_in_a_stroke()
  for key in keys { tab.press(key) }
  expect tab.count(css(".nib")) == 0 and tint_at(tab, 90.0, 40.0) == "east"
  expect storm_score(tab) == "12,900"
}

test "D brings out the crosshair, takes Shift, and doesn't repeat" {
  set_time_limit(3m)
  tab = open_map()
  tab.focus(css("#map"))
  tab.key_down("d")
  tab.key_repeat("d")
  tab.key_up("d")
  expect tab.count(css(".crosshair.down")) == 1
  go(tab, "down", 10)
  tab.press("shift+d")
  expect tab.count(css(".crosshair.down")) == 0 and tab.is_enabled("Clear")
}

test "D does nothing with Test drop in hand, away from the map, or after the storm" {
  set_time_limit(3m)
  tab = open_map()
  draw(tab, down_column_80)
  tab.press_in("Pencil", "d")
  expect tab.count(css(".crosshair")) == 0
  for key in ["t", "d"] { tab.press_in(css("#map"), key) }
  expect tab.count(css(".crosshair")) == 0 and tab.is_visible("5 left")
  tab.click("Pencil")
  expect storm_score(tab) == "12,900"
  tab.press_in(css("#map"), "d")
  expect tab.count(css(".crosshair")) == 0
}

test "the mouse and a palm leave the keys' stroke alone" {
  set_time_limit(3m)
  tab = open_in_a_stroke()
  point_to(tab, 20.0, 40.0)
  draw(tab, [(120.0, 20.0), (130.0, 100.0)])
  touch_at(tab, 40.0, 100.0)
  tab.cancel_touch()
  touch_at(tab, 40.0, 100.0)
  tab.press("d")
  slide_to(tab, 75.0, 70.0)
  tab.finger_up()
  expect storm_score(tab) == "13,245"
}

test "the mouse takes the pencil from keys that have hardly moved it, and they can't take it back" {
  set_time_limit(3m)
  tab = open_map()
  tab.press_in(css("#map"), "d")
  go(tab, "right", 7)
  drag_through(tab, [(80.0, 0.5), (80.0, 60.0)])
  for key in ["d", "shift+left", "enter", "escape"] { tab.press(key) }
  point_to(tab, 80.0, 119.5)
  tab.pointer_up()
  expect storm_score(tab) == "12,900"
}

fn centers(cells: [(Int, Int)]) -> List<(F64, F64)> {
  cells.map(((column, row)) => (F64(column) + 0.5, F64(row) + 0.5))
}

fn saved_sides(tab: BrowserTab) -> List<Sea> { guess.sides(sheet, saved_round(tab).line) }

test "a stroke has the same result by the mouse, a finger or the keys" {
  set_time_limit(3m)

  // These are a detour, a slip, a new end, a hook from a loose end, and a stretch drawn again.
  (bottom, cells, is_change): (Int, List<(Int, Int)>, Bool) = each(
    (119, [(83, 40), (63, 40), (63, 18), (78, 18)], true),
    (119, [(60, 10), (60, 18), (52, 18)], false),
    (119, [(80, 20), (96, 20), (96, 0)], true),
    (30, [(80, 30), (104, 30), (104, 14)], true),
    (30, [(86, 34), (86, 2)], true),
  )

  tab = open_map()
  draw(tab, centers([(80, 0), (80, bottom)]))
  before = saved_sides(tab)
  outcomes = Device.all.map(device => {
    draw_by(tab, device, centers(cells))
    outcome = (saved_sides(tab), tab.texts(css("#line-hint")))
    if is_change { tab.click("Undo") }
    expect saved_sides(tab) == before
    outcome
  })

  expect (outcomes[0].0 != before) == is_change
  expect outcomes.map(outcome => outcome == outcomes[0]) == [true, true, true]
}
