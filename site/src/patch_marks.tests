// What the debrief draws on the map.
import test_tabs { css }
import ./app
import ./player {
  down_column_80, draw, entry, looped_line, open_debrief, open_map, storm_score, tap_at,
}

with test_tabs

test "the outline goes once round the chosen patch" {
  set_time_limit(3m)
  tab = open_debrief("/", looped_line)
  expect tab.count(css(".outline")) == 0
  tab.click(entry("D"))
  var sides = List<Text>()
  for i in 0..10 {
    for y in [30, 40] { sides.push("{(40 + i) * 16} {y * 16}h16") }
    for x in [40, 50] { sides.push("{x * 16} {(30 + i) * 16}v16") }
  }

  path = tab.attribute(css(".outline"), "d") else ""
  expect path[1..].split('M').list().map(side => copy side).sorted() == sides.sorted()
}

test "the outlet's route is the one that a test drop takes from there" {
  set_time_limit(3m)
  tab = open_map()
  draw(tab, down_column_80)
  tab.click("Test drop")
  tap_at(tab, 80.5, 40.5)
  expect storm_score(tab) == "12,900" and tab.count(css(".outlet-route")) == 0
  tab.click(entry("A"))
  for attribute in ["d", "stroke"] {
    wanted = tab.attribute(css(".test-drop .stream"), attribute)
    expect wanted is not none and tab.attribute(css(".outlet-route .stream"), attribute) == wanted
  }
}
