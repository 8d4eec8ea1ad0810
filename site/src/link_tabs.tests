// A link's tab, while other tabs play the same map.
import test_tabs { BrowserTab, css, open_blank_tab, wait }
import ./app
import ./player { down_column_80, draw, open_map, storm_score, tap_at, tint_at }

with test_tabs

const anns_link = "/?country=sierra&map=1#line=UAAIAFAB4B1kAeATZAOgG1ADoBNQBSAXQQUgDkEHeCU.fe5b497f"
const bobs_link = "/?country=sierra&map=1#line=WgAIAFoDwDs8A8AdPAd4Ow.d2f84d75"

const arrived = "This line came from the link."
const changed = "Another tab has changed the line since the link was opened."

fn notices(tab: BrowserTab) -> List<Text> {
  tab.texts(css(".toast")).map(text => copy text.cut_text(" ×").0)
}

fn open_behind(address: Str) -> BrowserTab {
  tab = open_blank_tab()
  tab.hide()
  tab.visit(address)
  wait(3s)
  tab
}

test "links that are opened behind each arrive when their tab is shown" {
  set_time_limit(3m)
  (ann, bob) = (open_behind(anns_link), open_behind(bobs_link))
  ann.show()
  expect notices(ann) == [arrived] and storm_score(ann) == "13,706"
  ann.hide()
  bob.show()
  expect notices(bob) == [arrived] and bob.count(css(".score")) == 0
  expect storm_score(bob) == "12,852"
}

test "a link that has waited behind replaces what was drawn meanwhile, as one step of Undo" {
  set_time_limit(3m)
  (ann, front) = (open_behind(anns_link), open_map())
  draw(front, down_column_80)
  front.click("Test drop")
  tap_at(front, 95.5, 45.5)
  ann.show()
  expect notices(ann) == [arrived] and tint_at(ann, 95.0, 45.0) == "west"
  expect ann.is_visible("4 left")
  ann.click("Undo")
  expect tint_at(ann, 79.0, 45.0) == "west" and tint_at(ann, 81.0, 45.0) == "east"
  ann.click("Redo")
  expect storm_score(ann) == "13,706"
}

test "a link's tab says that another has changed its line, and not that it came from the link" {
  set_time_limit(3m)
  ann = open_map(anns_link)
  ann.hide()
  _ = open_map(bobs_link)
  ann.show()
  expect notices(ann) == [changed] and storm_score(ann) == "12,852"
}
