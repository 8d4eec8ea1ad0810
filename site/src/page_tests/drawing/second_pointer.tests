// What another finger, or the mouse, does to the stroke that's being drawn.
import test_tabs { BrowserTab, css }
import ../../rules/round { Round }
import ../helpers/devices { Device, draw_by, let_go, move_to, press_at, slide_to, touch_at }
import ../helpers/player { open_map, pixel_of, point_to, storm_score }
import ../helpers/saved { saved_round }
import ../helpers/screen { tint_at, zoom_of }

with test_tabs

test "a nudge of the mouse doesn't bend the line that a finger is drawing" {
  set_time_limit(3m)
  tab = open_map()
  (x, y) = pixel_of(tab, 80.0, 0.5)
  tab.finger_down(css("#map"), x, y)
  tab.finger_move(css("#map"), x, y + 200.0)
  point_to(tab, 20.0, 38.5)
  tab.finger_move(css("#map"), x, y + 400.0)
  tab.finger_up()
  expect tint_at(tab, 70.0, 38.5) == "west"
}

type Fidget = nothing | hover | leave | right_click | release

// Draws a line with a finger while the mouse fidgets, and returns what was saved.
fn drawn_beside(tab: BrowserTab, fidget: Fidget) -> Round {
  (x, y) = pixel_of(tab, 80.0, 0.5)
  tab.hover(css("#map-name"))
  if fidget == :release { tab.pointer_down() }
  tab.finger_down(css("#map"), x, y)
  tab.finger_move(css("#map"), x, y + 200.0)
  if fidget != :nothing { point_to(tab, 20.0, 40.0) }
  match fidget {
    :nothing | :hover => {}
    :leave => tab.hover(css("h1"))
    :right_click => tab.right_click(css("#map"))
    :release => tab.pointer_up()
  }

  tab.finger_move(css("#map"), x + 50.0, y + 400.0)
  tab.finger_up()
  saved = saved_round(tab)
  tab.click("Clear")
  saved
}

test "a stroke is the same whatever another pointer does, short of pressing on the map" {
  set_time_limit(3m)
  tab = open_map()
  wanted = drawn_beside(tab, :nothing)
  expect not wanted.line.is_empty()
  expect Fidget.all.filter(fidget => drawn_beside(tab, fidget) != wanted) == []
}

test "a resting palm doesn't throw a long stroke away" {
  set_time_limit(3m)
  tab = open_map()
  touch_at(tab, 80.0, 0.5)
  slide_to(tab, 80.0, 100.0)
  touch_at(tab, 120.0, 110.0, finger: 2)
  slide_to(tab, 140.0, 90.0, finger: 2)
  slide_to(tab, 80.0, 119.5)
  tab.finger_up()
  slide_to(tab, 100.0, 60.0, finger: 2)
  tab.finger_up(finger: 2)
  expect tab.bounding_box(css("#relief")) == tab.bounding_box(css("#map"))

  tab.click("Undo")
  expect tab.is_disabled("Clear") and tab.is_disabled("Undo")
  tab.click("Redo")
  expect storm_score(tab) == "12,900"
}

test "a second finger turns a stroke that has hardly begun into a pinch" {
  set_time_limit(3m)
  tab = open_map()
  (x, y) = pixel_of(tab, 70.0, 60.0)
  tab.finger_down(css("#map"), x, y)
  tab.finger_move(css("#map"), x - 10.0, y)
  touch_at(tab, 90.0, 60.0, finger: 2)
  slide_to(tab, 60.0, 60.0)
  slide_to(tab, 100.0, 60.0, finger: 2)
  tab.finger_up()
  tab.finger_up(finger: 2)
  expect zoom_of(tab) > 1.5 and tab.is_disabled("Clear") and tab.is_disabled("Undo")
}

test "a stroke carries on just when it has been over 40 pixels from its start, at any zoom" {
  set_time_limit(3m)
  tab = open_map()
  for is_zoomed in [false, true] {
    var kept = List<(F64, F64)>()
    for (across, down) in [(0.0, 39.0), (0.0, 41.0), (-27.0, 27.0), (-30.0, 30.0)] {
      if is_zoomed { tab.click("Zoom in") }
      tab.finger_down(css("#map"), 400.0, 300.0)
      tab.finger_move(css("#map"), 400.0 + across, 300.0 + down)
      tab.finger_move(css("#map"), 400.0, 310.0)
      tab.finger_down(css("#map"), 600.0, 300.0, finger: 2)
      tab.finger_up(finger: 2)
      tab.finger_up()
      if tab.is_enabled("Clear") {
        kept.push((across, down))
        tab.click("Clear")
      }

      if is_zoomed { tab.click("Show all") }
    }

    expect kept == [(0.0, 41.0), (-30.0, 30.0)]
  }
}

// `other` is the mouse if a finger is drawing, and a finger if the mouse is.
type Intrusion = nothing | brush | palm_that_stays | two_fingers | other

// Draws a line in two strokes, and returns what was saved and where the map was left.
fn drawn_despite(tab: BrowserTab, device: Device, intrusion: Intrusion) -> (Round, Text?) {
  press_at(tab, device, 80.0, 0.5)
  move_to(tab, device, 80.0, 40.0)
  fingers: List<Int> = match intrusion {
    :nothing | :other => []
    :brush | :palm_that_stays => [2]
    :two_fingers => [2, 3]
  }

  for finger in fingers { touch_at(tab, 40.0 * F64(finger), 100.0, finger: finger) }
  for finger in fingers { slide_to(tab, 45.0 * F64(finger), 80.0, finger: finger) }
  if intrusion != :palm_that_stays {
    for finger in fingers { tab.finger_up(finger: finger) }
  }

  if intrusion == :other {
    other: Device = if device == :mouse { :finger } else { :mouse }
    draw_by(tab, other, [(20.0, 20.0), (30.0, 30.0)])
  }

  move_to(tab, device, 90.0, 60.0)
  let_go(tab, device)
  if intrusion == :palm_that_stays { slide_to(tab, 130.0, 60.0, finger: 2) }
  draw_by(tab, device, [(90.0, 60.0), (70.0, 119.5)])
  if intrusion == :palm_that_stays { tab.finger_up(finger: 2) }

  outcome = (saved_round(tab), tab.attribute(css(".sheet"), "style"))
  if tab.is_enabled("Clear") { tab.click("Clear") }
  outcome
}

test "a long stroke and the next are the same whatever else presses on the map" {
  set_time_limit(3m)
  device: Device = each(:finger, :mouse)
  tab = open_map()
  tab.click("Zoom in")
  wanted = drawn_despite(tab, device, :nothing)
  expect not wanted.0.line.is_empty() and wanted.1 is not none
  expect Intrusion.all.filter(it => drawn_despite(tab, device, it) != wanted) == []
}

test "a palm that outstays its stroke spends no drop, and doesn't move the altimeter" {
  set_time_limit(3m)
  tab = open_map()
  touch_at(tab, 80.0, 0.5)
  slide_to(tab, 80.0, 119.5)
  for finger in [2, 3] { touch_at(tab, 40.0 * F64(finger), 60.0, finger: finger) }
  tab.finger_up()
  tab.press("t")
  point_to(tab, 158.5, 40.5)
  slide_to(tab, 100.0, 30.0, finger: 3)
  for finger in [2, 3] { tab.finger_up(finger: finger) }
  expect tab.texts(css("#altimeter")) == ["Eastern Sea"] and tab.is_visible("5 left")
  touch_at(tab, 80.0, 60.0, finger: 2)
  tab.finger_up(finger: 2)
  expect tab.is_visible("4 left")
}
