// A link's tab, while other tabs play the same map.
import test_tabs { BrowserTab, css, open_blank_tab, wait }
import ../helpers/links { anns_link, arrived, bobs_link, changed, notices }
import ../helpers/player {
  drag_through, draw, open_debrief, open_map, storm_score, tap_at, visit_map,
}
import ../helpers/samples { down_column_80 }
import ../helpers/saved { saved_round }
import ../helpers/screen { tint_at }

with test_tabs

fn open_behind(address: Str) -> BrowserTab {
  tab = open_blank_tab()
  tab.hide()
  tab.visit(address)
  wait(3s)
  tab
}

test "links that are opened behind each arrive when their tab is shown" {
  set_time_limit(3m)
  (ann, bob) = (open_behind(anns_link), open_behind(bobs_link))
  ann.show()
  expect notices(ann) == [arrived] and storm_score(ann) == "13,706"
  ann.hide()
  bob.show()
  expect notices(bob) == [arrived] and bob.count(css(".score")) == 0
  expect storm_score(bob) == "12,852"
}

test "a link that has waited behind replaces what was drawn meanwhile, as one step of Undo" {
  set_time_limit(3m)
  (ann, front) = (open_behind(anns_link), open_map())
  draw(front, down_column_80)
  front.click("Test drop")
  tap_at(front, 95.5, 45.5)
  ann.show()
  expect notices(ann) == [arrived] and tint_at(ann, 95.0, 45.0) == "west"
  expect ann.is_visible("4 left")
  ann.click("Undo")
  expect tint_at(ann, 79.0, 45.0) == "west" and tint_at(ann, 81.0, 45.0) == "east"
  ann.click("Redo")
  expect storm_score(ann) == "13,706"
}

test "a link's tab says that another has changed its line, and not that it came from the link" {
  set_time_limit(3m)
  ann = open_map(anns_link)
  ann.hide()
  _ = open_map(bobs_link)
  ann.show()
  expect notices(ann) == [changed] and storm_score(ann) == "12,852"
}

test "a link that's behind changes nothing, not even its address" {
  set_time_limit(3m)
  address = each(anns_link, anns_link[..60])
  front = open_debrief("/", down_column_80)
  before = saved_round(front)
  behind = open_behind(address)
  expect saved_round(front) == before and behind.address() == address and notices(behind) == []
  behind.show()
  expect behind.address() == "/?country=sierra&map=1" and notices(behind).size == 1
}

type Move = stroke | clear | undo | test_drop | bobs_link | anns_link
type Place = here | elsewhere | while_hidden | while_on_another_map

// Each stroke is down a column of its own, so that it changes the line.
fn make(tab: BrowserTab, move: Move, column: F64) {
  match move {
    :stroke => {
      tab.click("Pencil")
      draw(tab, [(column, 0.5), (column, 119.5)])
    }
    :clear => if tab.is_enabled("Clear") { tab.click("Clear") }
    :undo => if tab.is_enabled("Undo") { tab.click("Undo") }
    :test_drop => {
      tab.click("Test drop")
      tap_at(tab, column, 50.5)
    }
    :bobs_link | :anns_link => {
      visit_map(tab, if move == :anns_link { anns_link } else { bobs_link })
    }
  }
}

fn take_turn(tab: BrowserTab, other: BrowserTab, place: Place, move: Move, column: F64) {
  match place {
    :here => make(tab, move, column)
    :elsewhere => make(other, move, column)
    :while_hidden => {
      tab.hide()
      make(other, move, column)
      wait(1m)
      tab.show()
    }
    :while_on_another_map => {
      tab.click("Lakeland")
      expect notices(tab) == []
      make(other, move, column)
      tab.back()
      wait(1s)
    }
  }
}

test "whatever either tab does, what a link's tab says of its line is true" {
  set_time_limit(10m)
  tried = each(Place.here, Place.elsewhere, Place.while_hidden, Place.while_on_another_map)

  // Each move comes straight after the link, and then another tab changes the line again.
  var turns = List<(Place, Move)>()
  for move in Move.all {
    turns.extend([(:here, :anns_link), (tried, move), (:elsewhere, :stroke)])
  }

  (other, tab) = (open_map("/?country=sierra&map=1"), open_map(anns_link))
  var links_line = saved_round(tab).line, is_left_as_sent = true, has_warned = false
  for i, (place, move) in turns {
    before = saved_round(tab).line
    take_turn(tab, other, place, move, 70.5 + F64(i))
    line = saved_round(tab).line
    if place == :here and move is :anns_link | :bobs_link {
      expect notices(tab) == [arrived]
      (links_line, is_left_as_sent, has_warned) = (line, true, false)
    }

    expect line == links_line or not notices(tab).has(arrived)
    if place == :here and line != before { is_left_as_sent = line == links_line }
    is_warning_due = is_left_as_sent and line != links_line and not has_warned
    expect notices(tab).count(it => it == changed) == if is_warning_due { 1 } else { 0 }
    if is_warning_due {
      tab.click("Dismiss")
      has_warned = true
    }
  }
}

test "the notice goes as soon as a stroke shows, and stays while the line does" {
  set_time_limit(3m)
  tab = open_map(anns_link)
  make(tab, :test_drop, 70.5)
  tab.click("Pencil")
  expect notices(tab) == [arrived]
  drag_through(tab, down_column_80)
  expect tint_at(tab, 95.0, 45.0) == "east" and notices(tab) == []
}

test "Redo doesn't bring the notice back, but the tab still warns of another's change" {
  set_time_limit(3m)
  tab = open_map(anns_link)
  expect notices(tab) == [arrived]
  for button in ["Undo", "Redo"] {
    tab.click(button)
    expect notices(tab) == []
  }

  tab.hide()
  draw(open_map("/?country=sierra&map=1"), down_column_80)
  tab.show()
  expect notices(tab) == [changed] and tab.is_disabled("Undo") and storm_score(tab) == "12,900"
}

test "a change that another tab has undone gets no warning" {
  set_time_limit(3m)
  tab = open_map(anns_link)
  tab.hide()
  other = open_map("/?country=sierra&map=1")
  draw(other, down_column_80)
  other.click("Undo")
  tab.show()
  expect not notices(tab).has(changed) and tab.is_disabled("Undo") and storm_score(tab) == "13,706"
}
