// Links that hold a line.
import browser
import router
import widgets/toasts
import ../formats/link
import ../land/atlas { MapId }
import ../rules/point { Point }
import ./edits
import ./game
import ./held_toast { hold_toast }
import ./pencil
import ./survey

// A notice about a link has to outlast the making of its map.
const notice_time = 12s

// A test's browser never refuses to copy, so a test of that provides this port itself.
pub port Copier {
  copy_text(text: Str) within 1m -> copied | refused
}

pub data BrowserCopier {}

pub BrowserCopier is Copier {
  fn copy_text(self, text: Str) -> Copier.copy_text {
    if await Clipboard.write(text) { :copied } else { :refused }
  }
}

// The line goes after the #, where no server sees it or limits its length.
pub fn link_to_line() -> Text {
  (plain_link, _) = window.location.href.cut('#')
  "{plain_link}#{link.fragment_for(survey.id, game.round.line)}"
}

table Notice | text: Str                       | kind: toasts.Kind {
  arrived    | "This line came from the link." | :success
  unreadable | "The line in the link couldn't be read, so nothing has changed." | :error
  changed    | "Another tab has changed the line since the link was opened." | :warning
}

// What this tab's link brought, until the tab has said that another has changed it.
var received: (MapId, List<Point>)? = none

live shows_links_line = @received == (survey.id, pencil.line)

live is_changed_elsewhere = @received == (survey.id, edits.own_line) and not edits.has_own_line

// A link that's pasted over its own map's address doesn't reload the page.
task open_link {
  restart on router.fragment()

  await wait_until_shown()
  fragment = router.fragment()
  if not link.is_meant_as_line(fragment) { return }
  if link.line_in(survey.id, fragment) is some(line) {
    game.restart_with_same_drops()
    pencil.replace_line(line)
    @received = (survey.id, line)
    announce(:arrived)
  } else {
    announce(:unreadable)
  }

  survey.drop_fragment()
}

task warn_of_change {
  run while @is_changed_elsewhere

  await wait_until_shown()
  @received = none
  announce(:changed)
}

fn wait_until_shown() {
  while not Window.is_visible() { await Window.wait_for(["visibilitychange"]) }
}

action announce(notice: Notice) {
  restart if running

  await race(
    () => await hold_toast(notice.text, notice.kind, notice_time),
    () => await until notice == :arrived and not @shows_links_line,
  )
}
