// The list of patches under the score.
import test_tabs { css }
import ../../land/divide { along_the_divide }
import ../helpers/player { draw, open_map, storm_score, tap_at, visit_map }
import ../helpers/samples { down_column_80, first_map, looped_line, rough_line, stepped_line }
import ../helpers/saved { open_with_line }
import ../helpers/screen { listed, sizes }

with test_tabs

test "the patches are listed largest first, once the score shows" {
  set_time_limit(3m)
  tab = open_map()
  draw(tab, down_column_80)
  expect listed(tab) == []
  tab.click("Call the storm")
  expect listed(tab) == []
  tab.click("Skip to the score")
  expect tab.texts(css("#score h2, .score, #mistakes"))
    == ["Lost in the clouds", "12,900", "You misplaced 1,347, and a straight line 1,347."]
  expect listed(tab) == [
    "A 686 cells ran to the Western Sea",
    "B 516 cells ran to the Eastern Sea",
    "C 103 cells ran to the Eastern Sea",
    "D 42 cells ran to the Western Sea",
  ]
}

test "an entry names the test drops whose routes touch it, wherever they fell" {
  set_time_limit(3m)
  tab = open_map()
  draw(tab, stepped_line)
  tab.click("Test drop")
  for (column, row) in [(95.5, 45.5), (87.5, 50.5), (60.5, 50.5)] { tap_at(tab, column, row) }
  expect storm_score(tab) == "12,852"
  expect listed(tab) == [
    "A 758 cells ran to the Western Sea",
    "B 340 cells ran to the Eastern Sea",
    "C 294 cells ran to the Western Sea Drops 1 and 2 showed this",
    "D 3 cells ran to the Eastern Sea",
  ]
}

test "five patches are lettered, and one line counts any others" {
  set_time_limit(3m)
  tab = open_map()
  draw(tab, rough_line)
  expect storm_score(tab) == "13,706"
  expect sizes(tab) == ["A 103", "B 93", "C 87", "D 69", "E 48"]
  expect tab.texts(css("#others")) == ["6 other patches have 141 cells."]

  tab.click("Try again")
  draw(tab, looped_line)
  expect storm_score(tab) == "12,800"
  expect sizes(tab).size == 5 and tab.count(css("#others")) == 0
  expect listed(tab)[3] == "D 100 cells ran to the Western Sea"

  visit_map(tab, "/?country=highlands&map=6961")
  draw(tab, down_column_80)
  expect storm_score(tab) == "13,793"
  expect sizes(tab) == ["A 297", "B 152", "C 74", "D 10", "E 6"]
  expect tab.texts(css("#others")) == ["1 other patch has 1 cell."]
}

test "the true divide is flawless, and has no list" {
  set_time_limit(3m)
  tab = open_with_line(along_the_divide(first_map()))
  expect storm_score(tab) == "14,247" and tab.texts(css("#score h2")) == ["Flawless"]
  expect listed(tab) == ["Every valley was right."] and tab.count(css(".patch-letter")) == 0
}
