// Links that hold a line.
import browser
import ../land/link
import ./game
import ./survey

// A test's browser never refuses to copy, so a test of that provides this port itself.
pub port Copier {
  copy_text(text: Str) within 1m -> copied | refused
}

pub data BrowserCopier {}

pub BrowserCopier is Copier {
  fn copy_text(self, text: Str) -> Copier.copy_text {
    if await Clipboard.write(text) { :copied } else { :refused }
  }
}

// The line goes after the #, where no server sees it or limits its length.
pub fn link_to_line() -> Text {
  (plain_link, _) = window.location.href.cut('#')
  "{plain_link}#{link.fragment_for(survey.id, game.round.line)}"
}
