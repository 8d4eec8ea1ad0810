// Links that hold a line.
import browser
import router
import widgets/toasts
import ../land/link
import ./game
import ./survey

// A notice about a link has to outlast the making of its map.
const notice_time = 12s

// A test's browser never refuses to copy, so a test of that provides this port itself.
pub port Copier {
  copy_text(text: Str) within 1m -> copied | refused
}

pub data BrowserCopier {}

pub BrowserCopier is Copier {
  fn copy_text(self, text: Str) -> Copier.copy_text {
    if await Clipboard.write(text) { :copied } else { :refused }
  }
}

// The line goes after the #, where no server sees it or limits its length.
pub fn link_to_line() -> Text {
  (plain_link, _) = window.location.href.cut('#')
  "{plain_link}#{link.fragment_for(survey.id, game.round.line)}"
}

// A link that's pasted over its own map's address doesn't reload the page.
task open_link {
  restart on router.fragment()

  fragment = router.fragment()
  if not link.is_meant_as_line(fragment) { return }
  if link.line_in(survey.id, fragment) is some(line) {
    game.receive_line(line)
    announce("This line came from the link.", :success)
  } else {
    announce("The line in the link couldn't be read, so nothing has changed.", :error)
  }

  survey.drop_fragment()
}

// A link may open in a tab that's behind, where a toast would run out unseen.
action announce(notice: Text, kind: toasts.Kind) {
  restart if running

  while not Window.is_visible() { await Window.wait_for(["visibilitychange"]) }
  toasts.show(notice, kind: kind, duration: notice_time)
}
