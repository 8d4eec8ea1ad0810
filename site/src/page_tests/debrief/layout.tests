// Keeping the map and the explanation in sight, in any window.
import test_tabs { BoundingBox, BrowserTab, css, open_blank_tab }
import ../helpers/player { draw, open_debrief, storm_score, visit_map }
import ../helpers/samples { down_column_80 }
import ../helpers/screen { entry, is_inside, zoom_of }

with test_tabs

test "the map and the explanation are both brought into sight, in any window" {
  set_time_limit(3m)
  (address, letter) = each(("/?country=highlands&map=6961", "E"), ("/?country=lakeland&map=1", "B"))
  tab = open_debrief(address, down_column_80)
  for (width, height) in [
    (375, 667), (320, 568), (667, 375), (768, 1024), (900, 500), (1280, 800),
  ] {
    tab.resize(width, height)
    tab.click(entry(letter))
    window = BoundingBox { x: 0.0, y: 0.0, width: F64(width), height: F64(height) }
    (map, words) = (tab.bounding_box(css("#map")), tab.bounding_box(css("#explanation")))
    expect is_inside(map, window) and is_inside(words, window) and not map.overlaps(words)
    expect not tab.overflows_horizontally(css("html"))
    if letter == "E" { expect zoom_of(tab).is_near(4.0, 0.01) }
    tab.press("escape")
  }
}

fn open_highlands_debrief(is_touch: Bool) -> BrowserTab {
  tab = open_blank_tab()
  if is_touch { tab.add_touch_screen() }
  visit_map(tab, "/?country=highlands&map=3")
  draw(tab, down_column_80)
  expect storm_score(tab) == "12,443"
  tab
}

fn resized(tab: BrowserTab, width: Int, height: Int) -> BoundingBox {
  tab.resize(width, height)
  BoundingBox { x: 0.0, y: 0.0, width: F64(width), height: F64(height) }
}

fn scroll_page(tab: BrowserTab, pixels: F64) { tab.scroll_by(css("#map"), 0.0, pixels) }

fn tap_letter(tab: BrowserTab, letter: Str) {
  (frame, box) =
    (tab.bounding_box(css("#map")), tab.bounding_box(css(".patch-letter", text: letter)))
  tab.finger_down(css("#map"), box.x + 9.0 - frame.x, box.y + 9.0 - frame.y)
  tab.finger_up()
}

test "a large phone on its side shows the whole map, which a tap on a letter doesn't move" {
  set_time_limit(3m)
  tab = open_highlands_debrief(true)
  for (width, height) in [(915, 412), (932, 430), (874, 352), (844, 390)] {
    window = resized(tab, width, height)
    expect tab.has_text(entry("B"), "60 cells")
    tab.click(entry("B"))
    for part in [
      css("#map"),
      css(".patch-letter", text: "B"),
      css(".place", text: "Outlet 1,565 m"),
      css("#explanation"),
    ] {
      expect is_inside(tab.bounding_box(part), window)
    }

    tab.press("escape")
    scroll_page(tab, 2000.0)
    before = tab.bounding_box(css("#relief"))
    tap_letter(tab, "B")
    expect tab.attribute(entry("B"), "aria-pressed") == "true"
    expect tab.bounding_box(css("#relief")) == before
    tab.press("escape")
  }
}

// These are on either side of each size at which the layout changes.
test "in any wide window, the map keeps one place in sight, however the page scrolls" {
  set_time_limit(5m)
  tab = open_highlands_debrief(each(true, false))
  var faults = List<(Int, Int)>()
  for width in [667, 860, 861, 1041, 1920] {
    for height in [320, 360, 430, 500, 524, 525, 660] {
      if not holds_map_still(tab, resized(tab, width, height)) { faults.push((width, height)) }
    }
  }

  expect faults == []
}

fn holds_map_still(tab: BrowserTab, window: BoundingBox) -> Bool {
  tab.click(entry("B"))
  map = tab.bounding_box(css("#map"))
  parts = tab.bounding_boxes(css("#map, #explanation, .legend"))
  tab.press("escape")
  places = [-2000.0, 2000.0].map(pixels => {
    scroll_page(tab, pixels)
    tab.bounding_box(css("#map"))
  })

  parts.all(part => is_inside(part, window))
    and places.all(place => is_inside(place, map) and is_inside(map, place))
    and not tab.overflows_horizontally(css("html"))
}
