// Starting a new round on the same map.
import test_tabs { BrowserTab, css, wait }
import ../helpers/player { draw, open_map, skip_to_score, storm_score, tap_at }
import ../helpers/samples { down_column_80, stepped_line }
import ../helpers/saved { saved_round }
import ../helpers/screen { color_of, is_marked_wrong, sizes, tint_at }

with test_tabs

test "the line can't be changed after the storm, until the player tries again" {
  set_time_limit(3m)
  tab = open_map()
  draw(tab, stepped_line)
  tab.click("Call the storm")
  draw(tab, [(120.0, 0.5), (120.0, 119.5)])
  tab.click("Skip to the score")
  score = tab.texts(css(".score"))
  draw(tab, [(40.0, 0.5), (40.0, 119.5)])
  expect tab.is_disabled("Undo") and tab.is_disabled("Clear") and tab.is_disabled("Test drop")
  tab.click("Replay")
  tab.click("Skip to the score")
  expect tab.texts(css(".score")) == score

  tab.click("Try again")
  expect tint_at(tab, 85.0, 30.0) == "west" and tab.is_disabled("Undo") and tab.is_visible("5 left")
  draw(tab, [(40.0, 0.5), (40.0, 119.5)])
  expect tint_at(tab, 85.0, 30.0) == "east"
}

test "trying again keeps the line, hides the answer and gives five fresh drops" {
  set_time_limit(3m)
  tab = open_map()
  draw(tab, down_column_80)
  tab.click("Test drop")
  for row in [50.5, 80.5] { tap_at(tab, 60.5, row) }
  expect storm_score(tab) == "12,900" and tab.count(css(".pin")) == 2
  expect is_marked_wrong(color_of(tab, "#marks", 77.5, 12.5))
  tab.click("Try again")
  for is_reloaded in [false, true] {
    if is_reloaded { tab.reload() }
    wait(1s)
    expect tint_at(tab, 77.5, 12.5) == "west" and tint_at(tab, 82.0, 12.5) == "east"
    expect not is_marked_wrong(color_of(tab, "#marks", 77.5, 12.5))
    expect tab.count(css(".pin")) == 0 and tab.count(css(".score")) == 0
    expect tab.is_visible("5 left")
  }

  tab.click("Clear")
  expect tint_at(tab, 77.5, 12.5) == "none"
  tab.click("Undo")
  expect storm_score(tab) == "12,900"
}

test "a route that was followed after the storm goes when another tab tries again" {
  set_time_limit(3m)
  (first, second) = (open_map(), open_map())
  draw(first, stepped_line)
  skip_to_score(first)
  tap_at(first, 60.5, 50.5)
  expect first.count(css(".followed")) == 1
  second.click("Try again")
  expect first.count(css(".followed")) == 0
}

// The panel's words, the tool, the number of routes on the map, and whether there's an Undo.
fn looks(tab: BrowserTab) -> (List<Text>, Text?, Int, Bool) {
  tool = tab.attribute(css("#map"), "class")
  (tab.texts(css(".panel")), tool, tab.count(css(".stream")), tab.is_enabled("Undo"))
}

test "a new round looks like the first with its line, whichever tab began it, even in a storm" {
  set_time_limit(3m)
  (first, second) = (open_map(), open_map())
  first.set_frame_rate(2)
  draw(first, stepped_line)
  (fresh, saved) = (looks(second), saved_round(first))
  for (beginner, is_skipped) in [(first, true), (second, true), (second, false)] {
    first.click("Test drop")
    tap_at(first, 70.5, 50.5)
    first.click("Call the storm")
    if is_skipped { first.click("Skip to the score") }
    tap_at(first, 60.5, 50.5)
    beginner.click("Try again")
    expect looks(first) == fresh and looks(second) == fresh
    expect saved_round(first) == saved
  }
}

test "a second try can improve the score, the rank and the debrief" {
  set_time_limit(3m)
  tab = open_map("/?country=sierra&map=1")
  draw(tab, [(80.0, 0.5), (80.0, 30.0), (95.0, 30.0), (95.0, 58.0), (80.0, 58.0), (80.0, 119.5)])
  expect storm_score(tab) == "13,294" and tab.has_text(css("#score"), "(93.3%)")
  expect tab.texts(css("#score h2, #others")) == ["Day hiker", "3 other patches have 34 cells."]
  expect sizes(tab) == ["A 516", "B 165", "C 103", "D 93", "E 42"]

  tab.click("Try again")
  draw(tab, [
    (80.0, 0.5), (80.0, 27.0), (90.0, 28.0), (105.0, 42.0), (105.0, 51.0), (85.0, 60.0),
    (82.0, 78.0), (62.0, 88.0), (62.0, 100.0), (73.0, 110.0), (73.0, 119.5),
  ])

  expect storm_score(tab) == "14,010" and tab.has_text(css("#score"), "(98.3%)")
  expect tab.texts(css("#score h2, #others"))
    == ["Mountain guide", "11 other patches have 39 cells."]
  expect sizes(tab) == ["A 103", "B 42", "C 26", "D 18", "E 9"]
}
