// Carrying on from a line's only point.
import test_tabs { css }
import ../../rules/point { Point }
import ../helpers/player { draw, open_map, storm_score, tap_at }
import ../helpers/samples { rough_line }
import ../helpers/saved { saved_round }

with test_tabs

test "a drag from the first tap ends where the pencil is lifted" {
  set_time_limit(3m)
  tab = open_map()
  tap_at(tab, 80.0, 0.5)
  draw(tab, rough_line[..7] + [(65.0, 110.0)])
  expect saved_round(tab).line.last() == Point { x: 65 * 16, y: 110 * 16 }
  tab.click("Undo")
  expect saved_round(tab).line == [Point { x: 80 * 16, y: 8 }]
  tab.click("Redo")
  expect storm_score(tab) == "13,706"
}

test "so does one from a first tap in the middle of the map" {
  set_time_limit(3m)
  tab = open_map()
  tap_at(tab, 80.0, 60.0)
  draw(tab, [(80.0, 60.0), (80.0, 82.0), (65.0, 82.0), (65.0, 110.0)])
  expect storm_score(tab) == "13,260"
}

test "Enter and then D draws what D does alone" {
  set_time_limit(3m)
  tab = open_map()
  tab.focus(css("#map"))
  tab.press("up")
  if each(false, true) { tab.press("enter") }
  tab.press("d")
  for (way, presses) in [("down", 6), ("right", 4), ("down", 6)] {
    for _ in 0..presses { tab.press("shift+{way}") }
  }

  tab.press("d")
  expect storm_score(tab) == "12,224"
}
