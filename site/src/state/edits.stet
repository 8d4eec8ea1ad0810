// This tab's changes to the line, which can be undone and redone.
import extra/undo { History }
import ../land/atlas { MapId }
import ../rules/point { Point }
import ./game
import ./survey

var history = History<List<Point>>.new(max_steps: 100)

// The line that this tab last put on each map. Once it has put one there, the round has another
// only by another tab's doing.
var own_lines = Map<MapId, List<Point>>()
pub live own_line: List<Point> = @own_lines.get(survey.id) else []
pub live has_own_line = game.round.line == @own_line

pub live can_undo = @history.can_undo() and not game.round.is_over
pub live can_redo = @history.can_redo() and not game.round.is_over

task forget_on_another_map {
  restart on survey.id

  @history.clear()
}

// A finished round gains no steps, so the next one starts with none, however it's started.
task forget_at_the_storm {
  run while game.round.is_over

  @history.clear()
}

// Undo would bring back a line that's out of date.
task forget_for_another_tab {
  run while not @has_own_line

  @history.clear()
}

pub fn replace_line(line: [Point]) {
  shown = copy game.round.line
  replaced = put_on_map(line)

  // If another tab's line has only just come in, the one that showed is out of date.
  if replaced == shown and line != shown { @history.record(shown) }
}

// These return false if there's no step to take.
pub fn undo() -> Bool {
  var line = copy game.round.line
  if not @history.undo(edit line) { return false }
  put_on_map(line)
  true
}

pub fn redo() -> Bool {
  var line = copy game.round.line
  if not @history.redo(edit line) { return false }
  put_on_map(line)
  true
}

// Returns the line that it replaced, which can be another tab's that no task has seen yet.
fn put_on_map(line: [Point]) -> ignorable List<Point> {
  replaced = game.redraw(line)
  if replaced != @own_line { @history.clear() }
  @own_lines[survey.id] = game.round.line
  replaced
}
