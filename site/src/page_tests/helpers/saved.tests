// Planting rounds in the browser's storage, and reading back what the page has saved.
import json
import test_tabs { BrowserTab, open_blank_tab }
import ../../formats/journal { Change, Journal }
import ../../land/atlas { MapId }
import ../../rules/point { Point }
import ../../rules/round { Round }
import ./player { visit_map }
import ./samples { sierra_1 }

// The text under each key.
pub type Stored = Map<Text, Text>

pub fn blank_tab_with(stored: Stored, browser: Str = "tab") -> BrowserTab {
  tab = open_blank_tab(browser: browser)
  for key, text in stored { tab.store(:local, key, text) }
  tab
}

// Older versions saved every round under one key.
pub fn old_storage(journal: Str) -> Stored {
  var stored = Stored()
  stored["journal"] = journal
  stored
}

pub fn open_with_journal(journal: Str) -> BrowserTab {
  tab = blank_tab_with(old_storage(journal))
  visit_map(tab, "/")
  tab
}

// This is for a line that's too long or too exact to draw.
pub fn open_with_line(line: [Point]) -> BrowserTab {
  var saved = Journal {}
  saved.change(sierra_1, round => round.redraw(line))
  open_with_journal(json.encode(saved))
}

// Changes Sierra 1's round as another tab would, so recently that this one hasn't been told.
pub fn save_unheard(tab: BrowserTab, make_change: fn(edit Round)) {
  var saved = journal_in(stored_texts(tab))
  latest = saved.change(sierra_1, make_change)
  tab.store(:local, "round/sierra/1/{latest.turn}", json.encode(latest), is_heard: false)
}

pub fn saved_round(tab: BrowserTab, map: MapId = sierra_1) -> Round {
  journal_in(stored_texts(tab)).round_on(map)
}

pub fn stored_texts(tab: BrowserTab) -> Stored {
  Map.of(tab.stored_keys(:local), key => (copy key, tab.stored(:local, key) else ""))
}

pub fn journal_in(texts: Stored) -> Journal {
  var changes = List<Change>()
  for key, text in texts {
    if key == "journal" {
      changes = json.decode<Journal>(text).changes.reversed() + changes
    } else {
      changes.push(json.decode<Change>(text))
    }
  }

  Journal.replayed(changes)
}
