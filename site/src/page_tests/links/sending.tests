// Sending a line in a link.
import test_tabs { css, role }
import ../../formats/link
import ../../state/sharing { Copier }
import ../helpers/links { copied_by }
import ../helpers/player { draw, open_map, storm_score, tap_at }
import ../helpers/samples { down_column_80, rough_line, sierra_1 }
import ../helpers/saved { saved_round }

with test_tabs

test "a line can be shared just while there is one" {
  set_time_limit(3m)
  tab = open_map("/?country=highlands&map=6961")
  expect tab.is_disabled("Share my line")
  tap_at(tab, 80.0, 60.0)
  expect tab.is_enabled("Share my line")
  tab.click("Clear")
  expect tab.is_disabled("Share my line")
}

test "the link is the map's with the line after it, and Copy link still leaves the line out" {
  set_time_limit(3m)
  tab = open_map("/?country=sierra&map=1")
  draw(tab, rough_line)
  fragment = link.fragment_for(sierra_1, saved_round(tab).line)
  expect copied_by(tab, "Share my line") == "/?country=sierra&map=1#{fragment}"
  expect tab.is_visible("Link copied. It opens this map, with your line.")
  expect tab.count(role(:dialog)) == 0
  expect copied_by(tab, "Copy link") == "/?country=sierra&map=1"
}

test "test drops and the storm leave no trace in the link" {
  set_time_limit(3m)
  tab = open_map("/?country=lakeland&map=1")
  draw(tab, down_column_80)
  before = copied_by(tab, "Share my line")
  tab.click("Test drop")
  tap_at(tab, 90.5, 37.5)
  tab.set_clipboard("")
  expect storm_score(tab) == "11,635" and copied_by(tab, "Share my line") == before
}

data RefusingCopier {}

RefusingCopier is Copier {
  fn copy_text(self, _text: Str) -> Copier.copy_text { :refused }
}

test "a link that can't be copied is shown" with Copier = RefusingCopier {} {
  set_time_limit(3m)
  tab = open_map()
  draw(tab, rough_line)
  tab.click("Share my line")
  fragment = link.fragment_for(sierra_1, saved_round(tab).line)
  shown = tab.value("Link to your line")
  expect shown.starts_with("http") and shown.ends_with("/#{fragment}")
  expect tab.is_focused("Link to your line") and tab.count(css(".toast")) == 0
  tab.click("Back to the map")
  expect tab.count(role(:dialog)) == 0 and tab.is_focused("Share my line")
}
