// The round that's being played, and the stroke that the player is in the middle of.
import extra/undo
import ../land/atlas { sheet }
import ../rules/point { Point, per_cell }
import ../rules/round { Round }
import ../rules/tracing

pub var round = Round()

var stroke: List<Point> = []
var history = undo.History<List<Point>>.new(max_steps: 100)

pub live is_drawing = not @stroke.is_empty()
pub live can_undo = @history.can_undo()
pub live can_redo = @history.can_redo()

// The line as it would be if the pencil were lifted now.
pub live line = tracing.traced(sheet, @round.line, @stroke)

pub fn begin_stroke(point: Point) { @stroke = [point] }

pub fn continue_stroke(point: Point) {
  last = @stroke.last() else return
  if not point.is_within(per_cell / 2, last) { @stroke.push(point) }
}

pub fn finish_stroke() { replace_line(@line) }
pub fn drop_stroke() { @stroke = [] }
pub fn clear_line() { replace_line([]) }

fn replace_line(take points: List<Point>) {
  if points != @round.line { @history.record(@round.line) }
  keep_line(points)
}

pub fn undo_stroke() {
  var points = copy @round.line
  if @history.undo(edit points) { keep_line(points) }
}

pub fn redo_stroke() {
  var points = copy @round.line
  if @history.redo(edit points) { keep_line(points) }
}

fn keep_line(points: [Point]) {
  drop_stroke()
  @round.redraw(points)
}
