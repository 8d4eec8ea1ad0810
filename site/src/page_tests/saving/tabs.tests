// Tabs share their rounds.
import test_tabs { css }
import ../helpers/player { draw, open_map, tap_at }
import ../helpers/samples { down_column_80, stepped_line }
import ../helpers/saved { saved_round }
import ../helpers/screen { tint_at }

with test_tabs

test "two tabs share one round, and its five drops" {
  set_time_limit(3m)
  (first, second) = (open_map(), open_map())
  draw(first, stepped_line)
  first.click("Test drop")
  second.click("Test drop")
  for row in [20.5, 30.5, 40.5] {
    tap_at(first, 70.5, row)
    tap_at(second, 75.5, row)
  }

  expect first.count(css(".test-drop")) == 5 and second.count(css(".test-drop")) == 5
  expect tint_at(second, 85.0, 10.0) == "west"
  second.click("Clear")
  expect first.is_disabled("Undo")
}

test "a change starts from another tab's save, even if this tab wasn't told of it" {
  set_time_limit(3m)
  tab = open_map()
  tab.store(
    :local,
    "round/sierra/1/7",
    `{"map":{"country":"sierra","number":1},"turn":7,`
      + `"round":{"line":[],"test_drops":[7295],"is_over":false}}`,
    is_heard: false,
  )

  draw(tab, down_column_80)
  expect tab.is_visible("4 left") and saved_round(tab).test_drops == [7295]
}
