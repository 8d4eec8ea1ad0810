// A test drop's colors and its pin.
import colors
import test_tabs { BrowserTab, css }
import ../../rules/terrain { Sea }
import ../helpers/player { draw, open_map, point_to, storm_score, tap_at }
import ../helpers/samples { down_column_80 }

with test_tabs

// Names the color in an attribute, such as stroke="#146eeb" or style="background-color: blue;".
fn hue_of(tab: BrowserTab, selector: Str, attribute: Str) -> Text {
  written = tab.attribute(css(selector), attribute) else return "none"
  color = colors.parse(written.replace("background-color:", "").replace(";", "").trim())
    else return written
  match (color.red(), color.green(), color.blue(), color.alpha()) {
    (0..=60, 80..=150, 200..=255, 255) => "blue"
    (200..=255, 80..=150, 0..=60, 255) => "orange"
    else => written
  }
}

test "a drop's route, pin, badge and profile are blue for the west, and orange for the east" {
  set_time_limit(3m)
  tab = open_map()
  drops = [(1, 60.5, 50.5, "Western", "blue"), (2, 110.5, 80.5, "Eastern", "orange")]
  tab.click("Test drop")
  for (number, column, row, sea, hue) in drops {
    tap_at(tab, column, row)
    expect tab.has_text(css("#drop-news"), "{sea} Sea")
    expect hue_of(tab, ".test-drop:nth-of-type({number}) .stream", "stroke") == hue
    expect hue_of(tab, ".test-drop:nth-of-type({number}) .pin path", "fill") == hue
    expect hue_of(tab, ".drop:nth-of-type({number})", "style") == hue
    expect hue_of(tab, ".profile .water", "stroke") == hue
  }

  // So is the rain that's followed after the storm.
  tab.click("Pencil")
  draw(tab, down_column_80)
  expect storm_score(tab) == "12,900"
  for (_, column, row, _, hue) in drops {
    point_to(tab, column, row)
    expect hue_of(tab, ".followed .stream", "stroke") == hue
    expect hue_of(tab, ".followed circle", "fill") == hue
    expect hue_of(tab, ".profile .water", "stroke") == hue
  }
}

test "a test drop by the northern edge shows its number" {
  set_time_limit(3m)
  tab = open_map()
  tab.click("Test drop")
  tap_at(tab, 60.5, 1.5)
  expect tab.bounding_box(css(".pin text")).y >= tab.bounding_box(css("#map")).y
}

test "every pin is wholly on the map with its number inside it, on a wide screen or a phone" {
  set_time_limit(3m)
  rows = each([0.5, 4.5, 5.5, 8.5, 9.5], [10.5, 11.5, 60.5, 115.5, 119.5])
  tab = open_map()
  tab.click("Test drop")
  for row in rows { tap_at(tab, 70.5, row) }
  for width in [1280, 360] {
    tab.resize(width, 800)
    frame = tab.bounding_box(css("#map"))
    (pins, numbers) = (tab.bounding_boxes(css(".pin path")), tab.bounding_boxes(css(".pin text")))
    expect pins.size == 5
    for i, pin in pins {
      expect frame.y <= pin.y and pin.y + pin.height <= frame.y + frame.height
      expect pin.y < numbers[i].y and numbers[i].y + numbers[i].height < pin.y + pin.height
    }
  }
}
