// What the map shows once the storm has passed.
import test_tabs { css }
import ../../land/journey { Journey }
import ../helpers/player { draw, open_map, point_to, storm_score }
import ../helpers/samples { down_column_80, first_map, stepped_line }
import ../helpers/screen { color_of, is_marked_wrong }

with test_tabs

test "after the storm, the map marks the misplaced cells and the true divide" {
  set_time_limit(3m)
  tab = open_map()
  draw(tab, stepped_line)
  tab.click("Call the storm")
  expect not is_marked_wrong(color_of(tab, "#marks", 80.5, 12.5))
  tab.click("Skip to the score")
  expect is_marked_wrong(color_of(tab, "#marks", 80.5, 12.5))
  expect not is_marked_wrong(color_of(tab, "#marks", 60.5, 14.5))

  drainage = first_map()
  for row in [15, 45, 105] {
    first_eastern = drainage.flows[row * 160..].find_where(flow => flow.sea == :east) else 0
    gold = color_of(tab, "#lines", F64(first_eastern), F64(row) + 0.5)
    expect gold.r > 200 and gold.g > 160 and gold.b < 90
  }
}

test "a misplaced lake still looks like a lake, with pink dots" {
  set_time_limit(3m)
  tab = open_map("/?country=lakeland&map=1")
  draw(tab, down_column_80)
  expect storm_score(tab) == "11,635"
  water = color_of(tab, "#relief", 90.5, 37.5)
  expect water.b > water.r + 50 and color_of(tab, "#marks", 90.5, 37.5).a == 0
  expect is_marked_wrong(color_of(tab, "#marks", 95.5, 37.5))

  // This is the same pink, with no side's tint under it.
  dot = color_of(tab, "#marks", 90.15, 37.15)
  expect dot.a == 140 and dot.g < 50 and dot.r > 150
}

test "any cell's rain can be followed after the storm, and none before it" {
  set_time_limit(3m)
  tab = open_map()
  draw(tab, stepped_line)
  point_to(tab, 110.5, 80.5)
  tab.click("Call the storm")
  point_to(tab, 110.5, 81.5)
  expect tab.count(css(".followed")) == 0
  tab.click("Skip to the score")
  point_to(tab, 110.5, 80.5)
  expect tab.count(css(".followed.east")) == 1
  expect tab.texts(css("#followed")) == [Journey(first_map(), 80 * 160 + 110).story()]
  tab.click("Try again")
  point_to(tab, 110.5, 81.5)
  expect tab.count(css(".followed")) == 0
}
