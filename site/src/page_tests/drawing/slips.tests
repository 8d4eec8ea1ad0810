// Slips of the hand that mustn't bend the line.
import test_tabs { css }
import ../helpers/links { copied_by }
import ../helpers/player { drag_through, draw, open_map, storm_score, visit_map }
import ../helpers/samples { column_80, down_column_80, slip }
import ../helpers/saved { open_with_line, saved_round }
import ../helpers/screen { tint_at }

with test_tabs

test "a slip far from a finished line changes nothing, and the hint says why" {
  set_time_limit(3m)
  tab = open_map()
  draw(tab, down_column_80)
  saved = saved_round(tab)
  draw(tab, slip)
  expect saved_round(tab) == saved
  expect tab.has_text(css("#line-hint"), "Draw nearer the line")
  tab.click("Undo")
  expect tab.is_disabled("Undo")
  tab.click("Redo")
  expect storm_score(tab) == "12,900"
}

test "the hint about a slip goes when the line changes, by any means" {
  set_time_limit(3m)
  (tab, other) = (open_map(), open_map())
  draw(tab, down_column_80)
  draw(tab, [(85.0, 30.0), (85.0, 50.0)])
  for button in ["Undo", "Redo", "another tab"] {
    draw(tab, slip)
    expect tab.has_text(css("#line-hint"), "Draw nearer the line")
    if button == "another tab" { draw(other, down_column_80) } else { tab.click(button) }
    expect tab.has_text(css("#line-hint"), "To change a stretch")
  }
}

test "a drag that's longer than its distance from the line redraws that stretch" {
  set_time_limit(3m)
  tab = open_map()
  draw(tab, down_column_80)
  draw(tab, slip)
  drag_through(tab, [(95.0, 30.0), (95.0, 90.0)])
  expect tab.has_text(css("#line-hint"), "To change a stretch")
  tab.pointer_up()
  expect tint_at(tab, 90.0, 60.0) == "west"
  expect tab.has_text(css("#line-hint"), "To change a stretch")
}

test "the hint about a slip goes with a link, even for the same line" {
  set_time_limit(3m)
  tab = open_with_line(column_80)
  draw(tab, slip)
  expect tab.has_text(css("#line-hint"), "Draw nearer the line")
  visit_map(tab, copied_by(tab, "Share my line"))
  expect tab.has_text(css("#line-hint"), "To change a stretch")
}
