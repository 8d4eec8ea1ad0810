// Tabs that save at the same moment. A test's tabs take turns, so each of these gets a copy of the
// storage, which is all that a real tab has for a few milliseconds. Their writes are merged later.
import json
import test_tabs { BrowserTab }
import ../../formats/journal { Journal }
import ../../land/atlas { MapNumber }
import ../../rules/point { Point }
import ../helpers/links { link_to }
import ../helpers/player { storm_score, tap_at, visit_map }
import ../helpers/samples { column_80, sierra }
import ../helpers/saved { Stored, blank_tab_with, journal_in, old_storage, stored_texts }

with test_tabs

type Write = (Text, Text?)

// What a tab writes, if it starts from `stored` and hears of no other.
fn writes_of(stored: Stored, browser: Str, play: fn(BrowserTab)) -> List<Write> {
  tab = blank_tab_with(stored, browser: browser)
  play(tab)
  after = stored_texts(tab)
  tab.close()

  var writes = List<Write>()
  for key, text in after {
    if stored.get(key) != text { writes.push((key, text)) }
  }

  for key, _ in stored {
    if not after.has(key) { writes.push((key, none)) }
  }

  writes
}

fn written(take stored: Stored, writes: [Write]) -> Stored {
  for (key, text) in writes {
    if text is some(new_text) { stored[key] = new_text } else { _ = stored.swap_remove(key) }
  }

  stored
}

test "links to five maps that are opened together each bring their line" {
  set_time_limit(3m)
  var writes = List<Write>()
  for number in 2..=6 {
    writes += writes_of(Stored(), "tab {number}", tab => tab.visit(link_to(number, column_80)))
  }

  tab = blank_tab_with(written(Stored(), writes), browser: "merged")
  for i, score in ["13,367", "13,322", "12,911", "13,390", "12,601"] {
    visit_map(tab, "/?map={i + 2}")
    expect tab.is_enabled("Clear") and storm_score(tab) == score
  }
}

fn first_line(number: MapNumber) -> List<Point> { [Point { x: number, y: 0 }] }

// Sierra 1 to 30 have been played in that order, the first of them before rounds had their own
// keys.
fn thirty_rounds(older_count: Int) -> Stored {
  var older = Journal {}
  for number in 1..=older_count {
    older.change(sierra(number), it => it.redraw(first_line(number)))
  }

  for edit change in older.changes { change.turn = 0 }
  tab = blank_tab_with(old_storage(json.encode(older)), browser: "before")
  for number in older_count + 1..=30 { tab.visit(link_to(number, first_line(number))) }
  stored_texts(tab)
}

type Play = link | stroke | test_drop | storm

fn play(tab: BrowserTab, number: MapNumber, how: Play) {
  if how == :link { return tab.visit(link_to(number, column_80)) }
  visit_map(tab, "/?map={number}")
  if how == :test_drop { tab.click("Test drop") }
  if how == :storm { tab.click("Call the storm") } else { tap_at(tab, 80.5, 50.5) }
}

test "whichever tabs play at once, each map keeps its round, but for those changed longest ago" {
  set_time_limit(10m)
  before = thirty_rounds(each(0, 20, 30))

  // A new map pushes out map 1, just as another tab is playing it.
  plays: List<(MapNumber, Play)> = [
    (1, :link), (2, :storm), (15, :test_drop), (30, :stroke), (31, :link), (32, :stroke),
  ]
  writes =
    plays.map(((number, how)) => writes_of(before, "{number}", tab => play(tab, number, how)))

  all = List.filled_by(plays.size, i => i)
  pairs = all.flat_map(i => all.filter(j => j != i).map(j => [i, j].list()))
  for order in pairs + [all, all.reversed()] {
    merged = journal_in(written(before, order.flat_map(i => copy writes[i])))
    for i in order {
      map = sierra(plays[i].0)
      alone = journal_in(written(before, writes[i])).round_on(map)
      expect alone != journal_in(before).round_on(map) and merged.round_on(map) == alone
    }

    others = List.filled_by(30, i => 30 - i).filter(number => order.all(i => plays[i].0 != number))
    for i, number in others {
      is_remembered = order.size + i < 30
      expect merged.round_on(sierra(number)).line
        == if is_remembered { first_line(number) } else { [] }
    }
  }
}
