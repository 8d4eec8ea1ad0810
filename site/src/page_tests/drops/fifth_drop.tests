// The fifth test drop hands back the pencil, but a double tap on it draws nothing.
import test_tabs { BrowserTab, css, wait }
import ../helpers/devices { Device, let_go, press_at, tap_by }
import ../helpers/player { draw, open_map, point_to, storm_score, tap_at }
import ../helpers/saved { saved_round }
import ../helpers/screen { is_in_hand, tint_at }

with test_tabs

test "the fifth drop hands back the pencil, and Undo doesn't refund one" {
  set_time_limit(3m)
  tab = open_map()
  tab.click("Test drop")
  for row in [20.5, 30.5, 40.5, 50.5, 60.5] { tap_at(tab, 70.5, row) }
  expect tab.is_disabled("Test drop") and is_in_hand(tab, "Pencil")
  expect tint_at(tab, 60.0, 60.0) == "none"
  tap_at(tab, 70.5, 70.5)
  expect tint_at(tab, 60.0, 60.0) == "west"
  tab.click("Undo")
  expect tab.is_visible("0 left") and tab.count(css(".test-drop")) == 5
}

// Leaves an unfinished line, and one test drop in hand.
fn open_with_one_drop_left() -> BrowserTab {
  tab = open_map()
  draw(tab, [(80.0, 0.5), (80.0, 30.0)])
  tab.click("Test drop")
  for row in [20.5, 30.5, 40.5, 50.5] { tap_at(tab, 70.5, row) }
  tab
}

test "a double click on the fifth drop doesn't also draw" {
  set_time_limit(3m)
  tab = open_with_one_drop_left()
  point_to(tab, 50.5, 90.5)
  tab.double_click(css("#map"))
  expect tab.count(css(".pin")) == 5 and tint_at(tab, 65.0, 100.0) == "west"
  wait(1s)
  tap_at(tab, 50.5, 90.5)
  expect tint_at(tab, 65.0, 100.0) == "east"
}

fn spend_fifth_drop(tab: BrowserTab, device: Device) {
  tap_by(tab, device, 50.5, 90.5)
  expect tab.is_visible("0 left")
}

// The column that's this many pixels east of the fifth drop. The keys' spot is a whole cell, so
// they only leave it to go further than a pointer's spot reaches.
fn east_of_drop(tab: BrowserTab, device: Device, pixels: F64) -> F64 {
  if device == :keys {
    return if pixels > 20.0 { 55.5 } else { 50.5 }
  }

  50.5 + pixels / tab.bounding_box(css("#map")).width * 160.0
}

test "a tap after the fifth drop draws just when it's elsewhere or over half a second later" {
  set_time_limit(3m)
  device: Device = each(:mouse, :finger, :keys)
  tab = open_with_one_drop_left()
  spend_fifth_drop(tab, device)
  var drew = List<Bool>()
  for (pause, pixels) in [(0ms, 0.0), (200ms, 8.0), (250ms, 0.0), (0ms, 30.0)] {
    wait(pause)
    press_at(tab, device, east_of_drop(tab, device, pixels), 90.5)
    is_shown = tint_at(tab, 65.0, 100.0) == "east"
    let_go(tab, device)
    drew.push(is_shown or tint_at(tab, 65.0, 100.0) == "east")
  }

  expect drew == [false, false, false, true]
  tab.press("ctrl+z")
  wait(100ms)
  expect tint_at(tab, 65.0, 100.0) == "west"
  tap_by(tab, device, 50.5, 90.5)
  expect tint_at(tab, 65.0, 100.0) == "east"
}

test "a drag from the fifth drop draws from there at once" {
  set_time_limit(3m)
  tab = open_with_one_drop_left()
  spend_fifth_drop(tab, :mouse)
  draw(tab, [(50.5, 90.5), (100.0, 119.5)])
  expect tint_at(tab, 56.0, 90.5) == "east" and tint_at(tab, 65.0, 110.0) == "west"
}

test "Enter doesn't draw if it's held down on the fifth drop" {
  set_time_limit(3m)
  tab = open_with_one_drop_left()
  tab.press_in(css("#map"), "shift+left")
  for _ in 0..12 { tab.press("shift+down") }
  tab.key_down("enter")
  wait(600ms)
  tab.key_repeat("enter")
  tab.key_up("enter")
  expect tab.is_visible("0 left") and tint_at(tab, 78.0, 100.0) == "west"
}

test "only the drop that's the fifth hands back the pencil, however it's tapped twice" {
  set_time_limit(3m)
  device: Device = each(:mouse, :keys)
  tab = open_map("/?country=sierra&map=1")
  draw(tab, [(80.0, 0.5), (80.0, 30.0)])
  line = saved_round(tab).line
  tab.click("Test drop")
  for row in [20.5, 30.5, 40.5, 50.5, 50.5] { tap_by(tab, device, 70.5, row) }
  expect tab.has_text(css("#drop-news"), "You've tested that very spot")
  tap_by(tab, device, 1.5, 50.5)
  expect is_in_hand(tab, "Test drop") and tab.is_visible("1 left")

  for _ in 0..2 { tap_by(tab, device, 50.5, 90.5) }
  expect is_in_hand(tab, "Pencil") and tab.is_visible("0 left")
  expect saved_round(tab).line == line and storm_score(tab) == "12,900"
}

test "a pointer's tap and Enter are never one double tap" {
  set_time_limit(3m)
  (first, second): (Device, Device) = each((:mouse, :keys), (:keys, :mouse))
  tab = open_with_one_drop_left()
  spend_fifth_drop(tab, first)
  tap_by(tab, second, 50.5, 90.5)
  expect tint_at(tab, 65.0, 100.0) == "east"
}
