// Undo and Redo, and what makes the page forget their steps.
import test_tabs
import ../helpers/player { draw, open_map, tap_at }
import ../helpers/samples { past_the_bottom, stepped_line }
import ../helpers/screen { tint_at }

with test_tabs

test "strokes and Clear can be undone and redone" {
  set_time_limit(3m)
  tab = open_map()
  draw(tab, past_the_bottom)
  draw(tab, [(80.0, 40.0), (110.0, 60.0), (80.0, 80.0)])
  tab.click("Clear")
  expect tint_at(tab, 100.0, 60.0) == "none"
  tab.click("Undo")
  expect tint_at(tab, 100.0, 60.0) == "west"
  tab.click("Undo")
  expect tint_at(tab, 100.0, 60.0) == "east"
  tab.click("Redo")
  expect tint_at(tab, 100.0, 60.0) == "west"
}

test "Undo's key does nothing once the storm has been" {
  set_time_limit(3m)
  tab = open_map()
  draw(tab, stepped_line)
  tab.click("Call the storm")
  tab.press("ctrl+z")
  expect tint_at(tab, 85.0, 30.0) == "west"
}

test "a cleared line can be brought back after playing another map in another tab" {
  set_time_limit(3m)
  (first, second) = (open_map(), open_map("/?country=lakeland&map=2"))
  draw(first, stepped_line)
  first.click("Clear")
  tap_at(second, 80.0, 50.0)
  expect first.is_enabled("Undo")
  first.click("Undo")
  expect tint_at(first, 85.0, 30.0) == "west"
}

type Move = draw | test_drop

test "Undo is lost just when another tab changes this map's line" {
  set_time_limit(3m)
  (first, same_map, other_map) = (open_map(), open_map(), open_map("/?map=2"))
  var losses = List<(Bool, Move)>()
  for is_same_map in [false, true] {
    second = if is_same_map { same_map } else { other_map }
    for move in Move.all {
      draw(first, stepped_line)
      first.click("Clear")
      second.click(if move == :draw { "Pencil" } else { "Test drop" })
      tap_at(second, 70.5, 50.5)
      if first.is_disabled("Undo") { losses.push((is_same_map, move)) }
    }
  }

  expect losses == [(true, :draw)]
}
