// Rounds that were saved before each had a key of its own.
import test_tabs { css }
import ../helpers/saved { open_with_journal }
import ../helpers/screen { listed }

with test_tabs

test "a round that was saved before there was a debrief has one" {
  set_time_limit(3m)
  round = `{"line":[{"x":1280,"y":8},{"x":1280,"y":1912}],"test_drops":[7295],"is_over":true}`
  tab = open_with_journal(
    `{"entries":[{"map":{"country":"sierra","number":1},"round":` + round + "}]}"
  )
  expect tab.texts(css(".score")) == ["12,900"]
  expect listed(tab)[0] == "A 686 cells ran to the Western Sea Drop 1 showed this"
}
