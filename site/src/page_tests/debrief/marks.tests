// What the debrief draws on the map.
import test_tabs { BoundingBox, BrowserTab, css }
import ../../labels/labels { summits }
import ../../labels/obstacles { summit_label_at, zoom_buttons_in }
import ../../labels/placing { Area }
import ../helpers/player { draw, open_debrief, open_map, storm_score, tap_at }
import ../helpers/samples { down_column_80, first_map, looped_line, rough_line }
import ../helpers/screen { entry, is_inside, spot_of, zoom_of }

with test_tabs

test "the outline goes once round the chosen patch" {
  set_time_limit(3m)
  tab = open_debrief("/", looped_line)
  expect tab.count(css(".outline")) == 0
  tab.click(entry("D"))
  var sides = List<Text>()
  for i in 0..10 {
    for y in [30, 40] { sides.push("{(40 + i) * 16} {y * 16}h16") }
    for x in [40, 50] { sides.push("{x * 16} {(30 + i) * 16}v16") }
  }

  path = tab.attribute(css(".outline"), "d") else ""
  expect path[1..].split('M').list().map(side => copy side).sorted() == sides.sorted()
}

test "the outline covers neither the patch nor the two lines" {
  set_time_limit(3m)
  tab = open_debrief("/", looped_line)
  tab.click(entry("D"))
  holes = List.filled_by(10, i => "640 {(30 + i) * 16}H800v16H640z")
  path = tab.attribute(css("#outside-patch path"), "d") else ""
  expect path[1..].split('M').list().map(part => copy part).sorted() == ["0 0H2560V1920H0z"] + holes
  expect tab.count(css("svg:has([clip-path] .outline) ~ #lines")) == 1
}

test "the outlet's route is the one that a test drop takes from there" {
  set_time_limit(3m)
  tab = open_map()
  draw(tab, down_column_80)
  tab.click("Test drop")
  tap_at(tab, 80.5, 40.5)
  expect storm_score(tab) == "12,900" and tab.count(css(".outlet-route")) == 0
  tab.click(entry("A"))
  for attribute in ["d", "stroke"] {
    wanted = tab.attribute(css(".test-drop .stream"), attribute)
    expect wanted is not none and tab.attribute(css(".outlet-route .stream"), attribute) == wanted
  }
}

fn middle(box: BoundingBox) -> (F64, F64) { (box.x + box.width / 2.0, box.y + box.height / 2.0) }

// The cell that's drawn under the middle of each match.
fn cells_under(tab: BrowserTab, selector: Str) -> List<(Int, Int)> {
  relief = tab.bounding_box(css("#relief"))
  size = relief.width / 160.0
  tab.bounding_boxes(css(selector)).map(box => {
    (x, y) = middle(box)
    (
      ((x - relief.x) / size).floor().to_int_clamped(),
      ((y - relief.y) / size).floor().to_int_clamped(),
    )
  })
}

test "each place is marked on its own cell, with its name and height" {
  set_time_limit(3m)
  tab = open_debrief("/?country=lakeland&map=1", down_column_80)
  expect tab.count(css(".place")) == 0
  tab.click(entry("A"))
  expect tab.texts(css(".place")) == ["Outlet 146 m", "Pass 713 m", "Spill point 216 m"]
  expect cells_under(tab, ".place circle") == [(80, 36), (104, 49), (85, 30)]
  tab.click(entry("B"))
  expect tab.texts(css(".place")) == ["Outlet 462 m", "Pass 587 m", "Spill point 462 m"]
  expect cells_under(tab, ".place circle") == [(79, 90), (78, 78), (100, 87)]
}

test "a large patch has its letter on it, clear of its lake" {
  set_time_limit(3m)
  tab = open_debrief("/?country=lakeland&map=1", down_column_80)
  expect tab.texts(css(".patch-letter")) == ["A", "B"]
  [a, b] = cells_under(tab, ".patch-letter circle") else panic("there are two")
  expect a.0 is 82..=98 and a.1 is 2..=58 and b.0 is 64..=78 and b.1 is 84..=110
  expect (a.0 - 90).abs() + (a.1 - 37).abs() > 5
}

fn are_apart(boxes: [BoundingBox]) -> Bool {
  boxes.all(box => boxes.count(other => other.overlaps(box)) == 1)
}

test "on a phone, the labels of two places that are close together don't cover each other" {
  set_time_limit(3m)
  tab = open_map("/?country=highlands&map=6961")
  tab.resize(375, 667)
  draw(tab, down_column_80)
  expect storm_score(tab) == "13,793"
  expect tab.texts(css(".patch-letter")) == ["A", "B", "C", "D", "E"]
  summit = tab.bounding_boxes(css(".summit text"))[0]
  tab.click(entry("E"))
  expect zoom_of(tab).is_near(4.0, 0.01)
  expect tab.texts(css(".place")) == ["Outlet 2,053 m", "Pass 2,001 m"]
  expect cells_under(tab, ".place circle") == [(79, 65), (79, 67)]
  expect are_apart(tab.bounding_boxes(css(".place rect, .patch-letter circle")))
  expect tab.bounding_boxes(css(".summit text"))[0].height.is_near(summit.height, 0.1)
  expect tab.has_text(css("#explanation"), "That's below the outlet")
}

test "every label is in the frame, apart from the others and one size, whatever is chosen" {
  set_time_limit(3m)
  (address, width) = each(("/", 1280), ("/", 320), ("/?country=lakeland&map=1", 320))
  tab = open_debrief(address, rough_line)
  tab.resize(width, 700)
  for letter in tab.texts(css("#debrief .letter")) {
    tab.click(entry(letter))
    frame = tab.bounding_box(css("#map"))
    boxes = tab.bounding_boxes(css(".place rect, .patch-letter circle"))
    expect are_apart(boxes) and boxes.all(box => is_inside(box, frame))
    expect tab.texts(css(".patch-letter")).has(letter)
    expect tab.count(css(".place"))
      == tab.texts(css("#explanation p")).count(it => it.contains(" is at "))
    heights = tab.bounding_boxes(css(".callouts text")).map(box => box.height)
    expect heights.all(height => height >= 12.0 and height.is_near(heights[0], 0.1))
  }
}

test "the outlet's route keeps its width at any zoom, and the places stay on their cells" {
  set_time_limit(3m)
  tab = open_debrief("/?country=highlands&map=6961", down_column_80)
  tab.click(entry("E"))
  for zoom in [2.0, 1.0] {
    tab.click("Zoom out")
    expect zoom_of(tab).is_near(zoom, 0.01)
    units = tab.attribute(css(".outlet-route .stream"), "stroke-width")?.to_float() else 0.0
    expect (units * tab.bounding_box(css("#relief")).width / 2560.0).is_near(3.6, 0.05)
    expect cells_under(tab, ".place circle") == [(79, 65), (79, 67)]
  }
}

test "a line that gives all the land to one sea leaves one patch, which needs the whole map" {
  set_time_limit(3m)
  tab = open_debrief("/", [(0.2, 0.5), (0.2, 119.5)])
  tab.click("Zoom in")
  tab.click(entry("A"))
  expect zoom_of(tab).is_near(1.0, 0.01) and tab.texts(css(".patch-letter")) == ["A"]
  expect tab.count(css(".outline")) == 1 and tab.count(css(".place")) >= 2
}

fn rounded(pixels: F64) -> Int { pixels.round().to_int_clamped() }

fn in_window(area: Area, frame: BoundingBox) -> BoundingBox {
  (x, y) = (frame.x + F64(area.x), frame.y + F64(area.y))
  BoundingBox { x, y, width: F64(area.width), height: F64(area.height) }
}

test "the room that labels leave for the zoom buttons and a summit's label is enough for them" {
  set_time_limit(3m)
  tab = open_map()
  for (width, height) in [(1280, 800), (375, 667)] {
    tab.resize(width, height)
    frame = tab.bounding_box(css("#map"))
    whole = Area { x: 0, y: 0, width: rounded(frame.width), height: rounded(frame.height) }
    buttons = tab.bounding_box(css(".zoom > *"))
    expect is_inside(buttons, in_window(zoom_buttons_in(whole), frame))

    peak = summits(first_map().terrain)[0]
    (x, y) = spot_of(tab, peak % 160, peak / 160)
    room = summit_label_at(rounded(x - frame.x), rounded(y - frame.y))
    expect is_inside(tab.bounding_boxes(css(".summit"))[0], in_window(room, frame))
  }
}
