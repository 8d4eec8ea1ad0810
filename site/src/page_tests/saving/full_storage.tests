// What happens when the browser has no room.
import test_tabs { css, wait }
import ../helpers/player { draw, open_map, score_at, skip_to_score, storm_score, tap_at }
import ../helpers/samples { down_column_80, older_journal, sierra_1, stepped_line }
import ../helpers/saved { open_with_journal, saved_round, stored_texts }
import ../helpers/screen { tint_at }

with test_tabs

const not_saved = "Your changes couldn't be saved on this device."

test "the game can be played when nothing can be saved" {
  set_time_limit(3m)
  tab = open_map()
  tab.set_storage_full(true)
  draw(tab, stepped_line)
  skip_to_score(tab)
  expect tab.is_visible(css(".score"))
}

test "a round that couldn't be saved says so, and is saved once there's room" {
  set_time_limit(3m)
  tab = open_map()
  tap_at(tab, 40.0, 0.5)
  before = stored_texts(tab)
  tab.set_storage_full(true)
  draw(tab, down_column_80)
  expect tab.is_visible(not_saved) and stored_texts(tab) == before
  expect tint_at(tab, 70.0, 60.0) == "west"

  tab.set_storage_full(false)
  tab.click("Lakeland")
  wait(1s)
  tap_at(tab, 80.0, 60.0)
  expect not tab.is_visible(not_saved) and saved_round(tab, map: sierra_1).line.size == 120
}

// A browser has room for about five million characters.
test "a round is saved though there's no room for two copies of it" {
  set_time_limit(3m)
  tab = open_with_journal(older_journal(points_between: 2000))
  if each(false, true) {
    tab.click("Test drop")
    tap_at(tab, 70.5, 50.5)
  }

  used = stored_texts(tab).values().sum(text => text.size)
  tab.store(:local, "filler", "x".repeat(5 * 1024 * 1024 - used - 10_000))
  keys = tab.stored_keys(:local)
  expect storm_score(tab) == "12,900" and not tab.is_visible(not_saved)
  expect tab.stored_keys(:local) == keys
  expect score_at(tab, "/?map=2") == ["13,367"] and score_at(tab, "/?map=1") == ["12,900"]
}
