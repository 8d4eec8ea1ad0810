// Tabs that save at the same moment. A test's tabs take turns, so each of these gets a copy of the
// storage, which is all that a real tab has for a few milliseconds. Their writes are merged later.
import test_tabs { BrowserTab, open_blank_tab, wait }
import ./app
import ./land/atlas { MapId, MapNumber }
import ./land/link
import ./player { storm_score }
import ./rules/point { Point }

with test_tabs

type Write = (Text, Text?)

fn sierra(number: MapNumber) -> MapId { MapId { country: :sierra, number } }
const column_80: List<Point> = [Point { x: 1280, y: 8 }, Point { x: 1280, y: 1912 }]

fn link_to(number: MapNumber, line: [Point]) -> Text {
  "/?map={number}#{link.fragment_for(sierra(number), line)}"
}

fn contents(tab: BrowserTab) -> List<Write> {
  tab.stored_keys(:local).map(key => (copy key, tab.stored(:local, key)))
}

fn blank_tab_with(writes: [Write], browser: Str) -> BrowserTab {
  tab = open_blank_tab(browser: browser)
  for (key, text) in writes { tab.store(:local, key, text) }
  tab
}

// What a tab writes, if it starts from `stored` and hears of no other.
fn writes_of(stored: [Write], browser: Str, play: fn(BrowserTab)) -> List<Write> {
  tab = blank_tab_with(stored, browser)
  play(tab)
  after = contents(tab)
  tab.close()

  var writes = after.filter(write => not stored.has(write))
  for (key, _) in stored {
    if not after.any(write => write.0 == key) { writes.push((key, none)) }
  }

  writes
}

test "links to five maps that are opened together each bring their line" {
  set_time_limit(3m)
  var writes = List<Write>()
  for number in 2..=6 {
    writes += writes_of([], "tab {number}", tab => tab.visit(link_to(number, column_80)))
  }

  tab = blank_tab_with(writes, "merged")
  for i, score in ["13,367", "13,322", "12,911", "13,390", "12,601"] {
    tab.visit("/?map={i + 2}")
    wait(1s)
    expect tab.is_enabled("Clear") and storm_score(tab) == score
  }
}
