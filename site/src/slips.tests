// Slips of the hand that mustn't bend the line.
import test_tabs { BrowserTab, css, wait }
import ./app
import ./player { down_column_80, draw, open_map, point_to, storm_score, tap_at, tint_at }

with test_tabs

const slip = [(30.0, 60.0), (32.0, 63.0)]

test "a slip far from a finished line changes nothing, and the hint says why" {
  set_time_limit(3m)
  tab = open_map()
  draw(tab, down_column_80)
  saved = tab.stored(:local, "journal")
  draw(tab, slip)
  expect tab.stored(:local, "journal") == saved
  expect tab.has_text(css("#line-hint"), "Draw nearer the line")
  tab.click("Undo")
  expect tab.is_disabled("Undo")
  tab.click("Redo")
  expect storm_score(tab) == "12,900"
}

test "the hint about a slip goes when the line changes, by any means" {
  set_time_limit(3m)
  (tab, other) = (open_map(), open_map())
  draw(tab, down_column_80)
  draw(tab, [(85.0, 30.0), (85.0, 50.0)])
  for button in ["Undo", "Redo", "another tab"] {
    draw(tab, slip)
    expect tab.has_text(css("#line-hint"), "Draw nearer the line")
    if button == "another tab" { draw(other, down_column_80) } else { tab.click(button) }
    expect tab.has_text(css("#line-hint"), "To change a stretch")
  }
}

test "a drag that's longer than its distance from the line redraws that stretch" {
  set_time_limit(3m)
  tab = open_map()
  draw(tab, down_column_80)
  draw(tab, slip)
  draw(tab, [(95.0, 30.0), (95.0, 90.0)])
  expect tint_at(tab, 90.0, 60.0) == "west"
  expect tab.has_text(css("#line-hint"), "To change a stretch")
}

// Leaves an unfinished line, and one test drop in hand.
fn open_with_one_drop_left() -> BrowserTab {
  tab = open_map()
  draw(tab, [(80.0, 0.5), (80.0, 30.0)])
  tab.click("Test drop")
  for row in [20.5, 30.5, 40.5, 50.5] { tap_at(tab, 70.5, row) }
  tab
}

test "a double click on the fifth drop doesn't also draw" {
  set_time_limit(3m)
  tab = open_with_one_drop_left()
  point_to(tab, 50.5, 90.5)
  tab.double_click(css("#map"))
  expect tab.count(css(".pin")) == 5 and tint_at(tab, 65.0, 100.0) == "west"
  wait(1s)
  tap_at(tab, 50.5, 90.5)
  expect tint_at(tab, 65.0, 100.0) == "east"
}
