// Making links that hold a line, and reading what the page says of them.
import test_tabs { BrowserTab, css }
import ../../formats/link
import ../../land/atlas { MapNumber }
import ../../rules/point { Point }
import ./samples { sierra }

// Both are for Sierra 1. Ann's has `rough_line`, and Bob's has `stepped_line`.
pub const anns_link =
  "/?country=sierra&map=1#line=UAAIAFAB4B1kAeATZAOgG1ADoBNQBSAXQQUgDkEHeCU.fe5b497f"

pub const bobs_link = "/?country=sierra&map=1#line=WgAIAFoDwDs8A8AdPAd4Ow.d2f84d75"

pub const arrived = "This line came from the link."
pub const unreadable = "The line in the link couldn't be read, so nothing has changed."
pub const changed = "Another tab has changed the line since the link was opened."

pub fn link_to(number: MapNumber, line: [Point]) -> Text {
  "/?map={number}#{link.fragment_for(sierra(number), line)}"
}

// Presses a button that copies a link, and returns the link without its site.
pub fn copied_by(tab: BrowserTab, button: Str) -> Text {
  tab.click(button)
  parts = (tab.copied() else panic("a link was copied")).split('/').list()
  "/" + parts[3..].join("/")
}

pub fn notices(tab: BrowserTab) -> List<Text> {
  tab.texts(css(".toast")).map(text => copy text.cut_text(" ×").0)
}
