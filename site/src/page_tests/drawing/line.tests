// Drawing the line by drags and taps.
import test_tabs { css }
import ../helpers/player { drag_through, draw, open_map, pixel_of, skip_to_score, tap_at }
import ../helpers/samples { down_column_80, past_the_bottom }
import ../helpers/screen { color_of, tint_at }

with test_tabs

test "a line tints the land on each side of it, and a stretch can be redrawn" {
  set_time_limit(3m)
  tab = open_map()
  draw(tab, past_the_bottom)
  expect tint_at(tab, 78.0, 60.0) == "west" and tint_at(tab, 82.0, 60.0) == "east"
  expect tint_at(tab, 1.0, 60.0) == "none"
  expect color_of(tab, "#lines", 80.0, 60.0).a > 200
  expect tab.has_text(css("#line-hint"), "To change a stretch")

  draw(tab, [(80.0, 40.0), (110.0, 60.0), (80.0, 80.0)])
  expect tint_at(tab, 100.0, 60.0) == "west" and tint_at(tab, 100.0, 20.0) == "east"
}

test "taps add to the line, and its loose ends run on to the edges" {
  set_time_limit(3m)
  tab = open_map()
  tap_at(tab, 60.0, 30.0)
  tap_at(tab, 100.0, 70.0)
  expect tab.has_text(css("#line-hint"), "the dashes count")
  expect tint_at(tab, 65.0, 10.0) == "east" and tint_at(tab, 95.0, 110.0) == "west"
}

test "a stroke shows as it's drawn, and is dropped if it's interrupted" {
  set_time_limit(3m)
  tab = open_map()
  (x, y) = pixel_of(tab, 80.0, 10.0)
  tab.finger_down(css("#map"), x, y)
  tab.finger_move(css("#map"), x, y + 200.0)
  expect tint_at(tab, 60.0, 60.0) == "west"
  tab.cancel_touch()
  expect tint_at(tab, 60.0, 60.0) == "none" and tab.is_disabled("Undo")
}

test "a tool, Undo, Redo or another tab's storm abandons the stroke" {
  set_time_limit(3m)
  (tab, other) = (open_map(), open_map())
  draw(tab, down_column_80)
  draw(tab, [(80.0, 90.0), (70.0, 100.0), (80.0, 110.0)])
  for way in ["p", "ctrl+z", "ctrl+shift+z", "storm"] {
    drag_through(tab, [(80.0, 40.0), (110.0, 60.0), (80.0, 80.0)])
    expect tint_at(tab, 100.0, 60.0) == "west"
    if way == "storm" {
      skip_to_score(other)
      other.click("Try again")
    } else {
      tab.press(way)
    }

    tab.pointer_up()
    expect tint_at(tab, 100.0, 60.0) == "east"
  }
}
