// That the map and the help can be read: at any zoom, in the storm and on a phone.
import test_tabs { css, role }
import ./app
import ./player { open_map }

with test_tabs

test "on a small phone, the help opens at its top" {
  set_time_limit(3m)
  tab = open_map()
  for (width, height) in [(375, 667), (320, 480)] {
    tab.resize(width, height)
    tab.click("How to tell")
    heading = tab.bounding_box(role(:heading, "How to find a divide"))
    expect heading.y >= tab.bounding_box(role(:dialog)).y and heading.y < 100.0
    tab.press("escape")
    expect tab.count(css("dialog")) == 0 and tab.is_focused("How to tell")
  }
}
