// Opening a link that holds a line.
import test_tabs { BrowserTab, css, open_blank_tab, open_tab, wait }
import ../../land/atlas { MapId, sheet }
import ../../land/divide { along_the_divide }
import ../../rules/point { Point }
import ../../rules/tracing
import ../helpers/links { anns_link, arrived, copied_by, notices, unreadable }
import ../helpers/player { draw, open_map, skip_to_score, storm_score, tap_at, visit_map }
import ../helpers/samples { down_column_80, first_map, looped_line, rough_line, stepped_line }
import ../helpers/saved { open_with_line, saved_round, stored_texts }
import ../helpers/screen { color_of, entry, is_in_hand, sizes, tint_at, zoom_of }

with test_tabs

// Draws a line in someone else's browser, and returns its link and its points.
fn sent(corners: [(F64, F64)]) -> (Text, List<Point>) {
  sender = open_elsewhere("/?country=sierra&map=1")
  draw(sender, corners)
  (copied_by(sender, "Share my line"), saved_round(sender).line)
}

fn open_elsewhere(address: Str) -> BrowserTab {
  tab = open_tab(address, browser: "another")
  wait(1s)
  tab
}

fn spend_two_drops(tab: BrowserTab) {
  tab.click("Test drop")
  tap_at(tab, 95.5, 45.5)
  tap_at(tab, 87.5, 50.5)
}

test "a line arrives in a fresh browser, at the map's plain address, and scores the same" {
  set_time_limit(3m)
  plain = each("/", "/?country=sierra&map=1")
  sender = open_map(plain)
  draw(sender, rough_line)
  tab = open_elsewhere(copied_by(sender, "Share my line"))
  expect tab.is_visible(arrived) and tab.is_visible("5 left")
  expect saved_round(tab) == saved_round(sender) and tint_at(tab, 95.0, 45.0) == "west"
  expect tab.address() == plain and copied_by(tab, "Copy link") == plain
  expect storm_score(tab) == "13,706"
  expect sizes(tab) == ["A 103", "B 93", "C 87", "D 69", "E 48"]
}

test "nothing else of a finished round arrives" {
  set_time_limit(3m)
  sender = open_map("/?country=lakeland&map=1")
  draw(sender, down_column_80)
  sender.click("Test drop")
  tap_at(sender, 90.5, 37.5)
  traces = css(".pin, .score, .key.divide, #debrief")
  expect storm_score(sender) == "11,635" and sender.count(traces) == 4
  tab = open_elsewhere(copied_by(sender, "Share my line"))
  expect tab.is_visible("5 left") and tab.count(traces) == 0
  expect storm_score(tab) == "11,635"
}

type Opening = same_tab | new_tab

fn open_link(tab: BrowserTab, address: Str, opening: Opening) -> BrowserTab {
  if opening == :new_tab { return open_map(address) }
  visit_map(tab, address)
  tab
}

test "the line replaces mine as one step of Undo, and my test drops stay" {
  set_time_limit(3m)
  (address, theirs) = sent(stepped_line)
  first = open_map("/?country=sierra&map=1")
  draw(first, down_column_80)
  spend_two_drops(first)
  mine = saved_round(first).line
  tab = open_link(first, address, each(:same_tab, :new_tab))
  expect saved_round(tab).line == theirs and tint_at(first, 85.0, 30.0) == "west"
  expect tab.count(css(".pin")) == 2 and tab.is_visible("3 left")
  tab.click("Undo")
  expect saved_round(tab).line == mine
  tab.click("Redo")
  expect saved_round(tab).line == theirs and storm_score(tab) == "12,852"
  expect tab.texts(css("#debrief li"))[2].ends_with("Drops 1 and 2 showed this")
}

test "the same line is no step of Undo" {
  set_time_limit(3m)
  first = open_map()
  draw(first, stepped_line)
  tab = open_map(copied_by(first, "Share my line"))
  expect tab.is_visible(arrived) and tab.is_disabled("Undo") and first.is_enabled("Undo")
}

test "after the storm, a link starts a new round in every tab, with the drops that were spent" {
  set_time_limit(3m)
  (address, theirs) = sent(stepped_line)
  first = open_map("/?country=sierra&map=1")
  draw(first, down_column_80)
  spend_two_drops(first)
  expect storm_score(first) == "12,900"
  first.click(entry("D"))
  tab = open_link(first, address, each(:same_tab, :new_tab))
  expect tab.is_visible(arrived) and saved_round(tab).line == theirs
  for shown in [first, tab] {
    expect shown.count(css(".score, #debrief, .outline")) == 0 and zoom_of(shown).is_near(1.0, 0.01)
    expect shown.count(css(".pin")) == 2 and shown.is_visible("3 left")
  }

  tab.click("Undo")
  expect tab.is_disabled("Undo") and storm_score(tab) == "12,900"
}

test "my own link stops a storm, and leaves the line free to change" {
  set_time_limit(3m)
  tab = open_map()
  tab.set_frame_rate(2)
  draw(tab, stepped_line)
  tab.click("Call the storm")
  visit_map(tab, copied_by(tab, "Share my line"))
  expect tab.count(css("#rain")) == 0 and tab.is_disabled("Undo") and tab.is_enabled("Clear")
  expect storm_score(tab) == "12,852"
}

test "a link that's pasted over its own map keeps my earlier steps of Undo" {
  set_time_limit(3m)
  tab = open_map("/?country=sierra&map=1")
  draw(tab, down_column_80)
  visit_map(tab, sent(stepped_line).0)
  tab.click("Undo")
  expect tint_at(tab, 85.0, 30.0) == "east"
  tab.click("Undo")
  expect tint_at(tab, 85.0, 30.0) == "none"
}

test "the notice waits for a link that's opened in a tab behind" {
  set_time_limit(3m)
  tab = open_blank_tab()
  tab.hide()
  tab.visit(sent(stepped_line).0)
  wait(1m)
  expect not tab.is_visible(arrived)
  tab.show()
  expect tab.is_visible(arrived)
}

test "neither a reload nor Back brings the line in again" {
  set_time_limit(3m)
  tab = open_map(sent(rough_line).0)
  draw(tab, down_column_80)
  tab.reload()
  wait(1s)
  tab.click("New map")
  wait(1s)
  tab.back()
  wait(1s)
  expect not tab.is_visible(arrived) and storm_score(tab) == "12,900"
}

test "an unfinished line arrives unfinished, with its ring" {
  set_time_limit(3m)
  sender = open_map("/?country=highlands&map=6961")
  tap_at(sender, 80.0, 60.0)
  tab = open_elsewhere(copied_by(sender, "Share my line"))
  expect saved_round(tab, map: MapId { country: :highlands, number: 6961 }).line
    == [Point { x: 1280, y: 960 }]
  ring = color_of(tab, "#lines", 81.0, 60.0)
  expect ring.a == 255 and ring.r < 60 and tab.has_text(css("#line-hint"), "Carry on from a ring")
  expect storm_score(tab) == "13,793"
}

test "a line arrives with its loop" {
  set_time_limit(3m)
  tab = open_map(sent(looped_line).0)
  expect tint_at(tab, 45.5, 35.5) == "east" and storm_score(tab) == "12,800"
}

test "a link that's cut short opens its map, says so and changes nothing" {
  set_time_limit(3m)
  (address, _) = sent(rough_line)
  first = open_map()
  draw(first, down_column_80)
  saved = stored_texts(first)
  for lost in [1, 10] {
    tab = open_map(address[..address.size - lost])
    expect tab.is_visible("Sierra no. 1") and tab.address() == "/?country=sierra&map=1"
    expect tab.is_visible(unreadable) and not tab.is_visible(arrived) and tab.is_disabled("Undo")
    expect stored_texts(tab) == saved
  }

  expect storm_score(first) == "12,900"
}

test "a line that's nonsense can't be read, and any other fragment is ignored" {
  set_time_limit(3m)
  odd = open_map(`/?map=2&from=a\b#line=%E0%A4%A.<b>`)
  expect odd.is_visible(unreadable) and odd.address() == "/?country=sierra&map=2"
  tab = open_map("/?map=2#map")
  expect tab.count(css(".toast")) == 0 and tab.address() == "/?map=2#map"
  expect tab.stored_keys(:local) == []
}

test "the true divide arrives flawless" {
  set_time_limit(3m)
  sender = open_with_line(along_the_divide(first_map()))
  tab = open_elsewhere(copied_by(sender, "Share my line"))
  expect storm_score(tab) == "14,247" and tab.texts(css("#score h2")) == ["Flawless"]
}

test "a scribble with 3,000 corners arrives point for point" {
  set_time_limit(3m)
  corners = List.filled_by(3000, i => Point { x: 1100 + i * i % 331, y: i / 2 + i * 7919 % 401 })
  line = tracing.traced(sheet, [], corners)
  tab = open_elsewhere(copied_by(open_with_line(line), "Share my line"))
  expect line.size > 20_000 and saved_round(tab).line == line
}

fn open_with_line_and_drop() -> BrowserTab {
  tab = open_map("/?country=sierra&map=1")
  draw(tab, down_column_80)
  tab.click("Test drop")
  tap_at(tab, 95.5, 45.5)
  tab
}

test "a link that's pasted before the storm leaves the tool and the zoom alone" {
  set_time_limit(3m)
  tab = open_with_line_and_drop()
  tab.click("Zoom in")
  visit_map(tab, anns_link)
  expect notices(tab) == [arrived] and tint_at(tab, 95.0, 45.0) == "west"
  expect is_in_hand(tab, "Test drop") and tab.is_visible("4 left")
  expect zoom_of(tab).is_near(2.0, 0.01)
  tab.click("Undo")
  expect notices(tab) == [] and storm_score(tab) == "12,900"
}

test "a link that's pasted after the storm hands back the pencil, with one step of Undo" {
  set_time_limit(3m)
  tab = open_with_line_and_drop()
  skip_to_score(tab)
  tap_at(tab, 60.5, 50.5)
  expect tab.count(css(".followed")) == 1
  visit_map(tab, anns_link)
  expect tab.count(css(".followed")) == 0 and is_in_hand(tab, "Pencil") and tab.is_visible("4 left")
  expect tab.is_visible("Drop 1: From 1,484 m, it runs 41.2 km to the Western Sea.")
  tab.click("Undo")
  expect tab.is_disabled("Undo") and storm_score(tab) == "12,900"
}
