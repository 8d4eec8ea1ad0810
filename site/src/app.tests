import test_tabs { css, open_tab, wait }

test "the map has sea at its edge" with test_tabs {
  tab = open_tab("/")
  wait(1s)
  sea = tab.color_at(css("canvas"), 3.0, 300.0)
  expect sea.b > sea.r + 30
}
