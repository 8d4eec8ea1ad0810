// What the browser keeps, and what happens when it can't.
import test_tabs { BrowserTab, css, wait }
import ./page_tests/helpers/player { draw, open_map, storm_score, tap_at, visit_map }
import ./page_tests/helpers/samples { down_column_80, sierra_1 }
import ./page_tests/helpers/saved { open_with_journal, saved_round, stored_texts }
import ./page_tests/helpers/screen { tint_at }

with test_tabs

const not_saved = "Your changes couldn't be saved on this device."

// Sierra 2 and Sierra 1, as they were saved before each round had its own key.
fn older_journal(points_between: Int = 0) -> Text {
  line =
    `[{"x":1280,"y":8},` + `{"x":1280,"y":960},`.repeat(points_between) + `{"x":1280,"y":1912}]`
  `{"entries":[{"map":{"country":"sierra","number":2},"round":`
    + `{"line":[{"x":1280,"y":8}],"test_drops":[],"is_over":true}},`
    + `{"map":{"country":"sierra","number":1},"round":{"line":`
    + line
    + `,"test_drops":[7295],"is_over":false}}]}`
}

fn score_at(tab: BrowserTab, address: Str) -> List<Text> {
  visit_map(tab, address)
  tab.texts(css(".score"))
}

test "an older round moves to its own key once it's played, and leaves the others" {
  set_time_limit(3m)
  tab = open_with_journal(older_journal())
  expect tab.is_visible("4 left") and tab.stored_keys(:local) == ["journal"]
  expect storm_score(tab) == "12,900"
  expect tab.stored_keys(:local) == ["journal", "round/sierra/1/1"]
  expect not (tab.stored(:local, "journal") else "").contains("7295")
  expect score_at(tab, "/?map=2") == ["13,367"] and score_at(tab, "/?map=1") == ["12,900"]
}

test "a round that an older version saves in another tab shows at once" {
  set_time_limit(3m)
  tab = open_map()
  tab.store(:local, "journal", older_journal())
  expect tab.is_visible("4 left") and storm_score(tab) == "12,900"
}

test "a map that's played on keeps just one key" {
  set_time_limit(3m)
  tab = open_map()
  for row in [0.5, 60.0, 119.5] { tap_at(tab, 80.0, row) }
  expect tab.stored_keys(:local) == ["round/sierra/1/3"]
}

test "a change starts from another tab's save, even if this tab wasn't told of it" {
  set_time_limit(3m)
  tab = open_map()
  tab.store(
    :local,
    "round/sierra/1/7",
    `{"map":{"country":"sierra","number":1},"turn":7,`
      + `"round":{"line":[],"test_drops":[7295],"is_over":false}}`,
    is_heard: false,
  )

  draw(tab, down_column_80)
  expect tab.is_visible("4 left") and saved_round(tab).test_drops == [7295]
}

test "a round that can't be read costs no other" {
  set_time_limit(3m)
  tab = open_with_journal(older_journal())
  tab.store(:local, "round/sierra/3/9", "nonsense")
  expect storm_score(tab) == "12,900" and score_at(tab, "/?map=2") == ["13,367"]
  expect tab.stored(:local, "round/sierra/3/9") == "nonsense"
}

test "a round that couldn't be saved says so, and is saved once there's room" {
  set_time_limit(3m)
  tab = open_map()
  tap_at(tab, 40.0, 0.5)
  before = stored_texts(tab)
  tab.set_storage_full(true)
  draw(tab, down_column_80)
  expect tab.is_visible(not_saved) and stored_texts(tab) == before
  expect tint_at(tab, 70.0, 60.0) == "west"

  tab.set_storage_full(false)
  tab.click("Lakeland")
  wait(1s)
  tap_at(tab, 80.0, 60.0)
  expect not tab.is_visible(not_saved) and saved_round(tab, map: sierra_1).line.size == 120
}

// A browser has room for about five million characters.
test "a round is saved though there's no room for two copies of it" {
  set_time_limit(3m)
  tab = open_with_journal(older_journal(points_between: 2000))
  if each(false, true) {
    tab.click("Test drop")
    tap_at(tab, 70.5, 50.5)
  }

  used = stored_texts(tab).values().sum(text => text.size)
  tab.store(:local, "filler", "x".repeat(5 * 1024 * 1024 - used - 10_000))
  keys = tab.stored_keys(:local)
  expect storm_score(tab) == "12,900" and not tab.is_visible(not_saved)
  expect tab.stored_keys(:local) == keys
  expect score_at(tab, "/?map=2") == ["13,367"] and score_at(tab, "/?map=1") == ["12,900"]
}
