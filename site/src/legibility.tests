// That the map and the help can be read: at any zoom, in the storm and on a phone.
import colors
import test_tabs { BrowserTab, css, role }
import ./app
import ./player { color_of, down_column_80, draw, is_marked_wrong, open_map, storm_score }

with test_tabs

test "on a small phone, the help opens at its top" {
  set_time_limit(3m)
  tab = open_map()
  for (width, height) in [(375, 667), (320, 480)] {
    tab.resize(width, height)
    tab.click("How to tell")
    heading = tab.bounding_box(role(:heading, "How to find a divide"))
    expect heading.y >= tab.bounding_box(role(:dialog)).y and heading.y < 100.0
    tab.press("escape")
    expect tab.count(css("dialog")) == 0 and tab.is_focused("How to tell")
  }
}

test "a misplaced lake still looks like a lake, with pink dots" {
  set_time_limit(3m)
  tab = open_map("/?country=lakeland&map=1")
  draw(tab, down_column_80)
  expect storm_score(tab) == "11,635"
  water = color_of(tab, "#relief", 90.5, 37.5)
  expect water.b > water.r + 50 and color_of(tab, "#marks", 90.5, 37.5).a == 0
  expect is_marked_wrong(color_of(tab, "#marks", 95.5, 37.5))

  // This is the same pink, with no side's tint under it.
  dot = color_of(tab, "#marks", 90.15, 37.15)
  expect dot.a == 140 and dot.g < 50 and dot.r > 150
}

fn name_brightness(tab: BrowserTab, selector: Str) -> Int {
  color = colors.parse(tab.attribute(css(selector), "fill") else "") else panic("it has a color")
  (Int(color.red()) + Int(color.green()) + Int(color.blue())) / 3
}

test "the seas' names are light and lie over the storm, and are dark again after it" {
  set_time_limit(3m)
  tab = open_map()
  tab.set_frame_rate(2)
  draw(tab, down_column_80)
  tab.click("Call the storm")
  for sea in ["west", "east"] {
    expect name_brightness(tab, ".night ~ #rain ~ svg .{sea}") > 190
  }

  tab.click("Skip to the score")
  for sea in ["west", "east"] { expect name_brightness(tab, "text.{sea}") < 90 }
}
