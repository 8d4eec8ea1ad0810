// Rounds that were saved before each had a key of its own.
import test_tabs { css }
import ../helpers/player { open_map, score_at, storm_score }
import ../helpers/samples { older_journal }
import ../helpers/saved { open_with_journal }
import ../helpers/screen { listed }

with test_tabs

test "an older round moves to its own key once it's played, and leaves the others" {
  set_time_limit(3m)
  tab = open_with_journal(older_journal())
  expect tab.is_visible("4 left") and tab.stored_keys(:local) == ["journal"]
  expect storm_score(tab) == "12,900"
  expect tab.stored_keys(:local) == ["journal", "round/sierra/1/1"]
  expect not (tab.stored(:local, "journal") else "").contains("7295")
  expect score_at(tab, "/?map=2") == ["13,367"] and score_at(tab, "/?map=1") == ["12,900"]
}

test "a round that an older version saves in another tab shows at once" {
  set_time_limit(3m)
  tab = open_map()
  tab.store(:local, "journal", older_journal())
  expect tab.is_visible("4 left") and storm_score(tab) == "12,900"
}

test "a round that was saved before there was a debrief has one" {
  set_time_limit(3m)
  round = `{"line":[{"x":1280,"y":8},{"x":1280,"y":1912}],"test_drops":[7295],"is_over":true}`
  tab = open_with_journal(
    `{"entries":[{"map":{"country":"sierra","number":1},"round":` + round + "}]}"
  )
  expect tab.texts(css(".score")) == ["12,900"]
  expect listed(tab)[0] == "A 686 cells ran to the Western Sea Drop 1 showed this"
}
