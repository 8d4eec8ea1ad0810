// Which rounds the browser remembers.
import test_tabs { wait }
import ../helpers/links { link_to }
import ../helpers/player { draw, open_debrief, open_map, score_at, storm_score, tap_at, visit_map }
import ../helpers/samples { column_80, down_column_80, older_journal, stepped_line }
import ../helpers/saved { open_with_journal }
import ../helpers/screen { tint_at }

with test_tabs

test "a reload keeps the line, and doesn't refund a test drop" {
  set_time_limit(3m)
  tab = open_map()
  draw(tab, stepped_line)
  tab.click("Test drop")
  tap_at(tab, 60.5, 50.5)
  tab.reload()
  wait(1s)
  expect tint_at(tab, 85.0, 30.0) == "west" and tab.is_visible("4 left")
}

test "a map that's played on keeps just one key" {
  set_time_limit(3m)
  tab = open_map()
  for row in [0.5, 60.0, 119.5] { tap_at(tab, 80.0, row) }
  expect tab.stored_keys(:local) == ["round/sierra/1/3"]
}

test "a round that can't be read costs no other" {
  set_time_limit(3m)
  tab = open_with_journal(older_journal())
  tab.store(:local, "round/sierra/3/9", "nonsense")
  expect storm_score(tab) == "12,900" and score_at(tab, "/?map=2") == ["13,367"]
  expect tab.stored(:local, "round/sierra/3/9") == "nonsense"
}

test "a line's link counts toward the 30 maps, and only looking at a round doesn't keep it" {
  set_time_limit(5m)
  tab = open_debrief("/?country=sierra&map=1", down_column_80)
  for number in 2..=30 { tab.visit(link_to(number, column_80)) }
  expect score_at(tab, "/?map=1") == ["12,900"]
  tab.visit(link_to(31, column_80))
  expect score_at(tab, "/?map=1") == [] and tab.is_disabled("Clear") and tab.is_visible("5 left")
  visit_map(tab, "/?map=2")
  expect storm_score(tab) == "13,367"
}
