// The stroke that the player is in the middle of. Whatever else changes the line in this tab comes
// through here too, since it ends that stroke.
import ../land/atlas { sheet }
import ../rules/point { Point, per_cell }
import ../rules/tracing
import ./edits
import ./game
import ./survey

pub type Hand = pointer | keys

var stroke: List<Point> = []
var stroke_hand = Hand.pointer

// Whether the latest stroke was too far from the line to change it.
pub var has_slipped = false

// What's holding the pencil down, if anything is.
pub live hand: Hand? = if @stroke.is_empty() { none } else { @stroke_hand }

// The line as it would be if the pencil were lifted now.
pub live line = tracing.traced(sheet, game.round.line, @stroke)

// This follows the round, since another tab can change its line or end it.
task forget_slip {
  restart on survey.id, game.round.is_over, game.round.line

  @has_slipped = false
}

pub fn begin_stroke(point: Point, drawn_by: Hand) {
  if game.round.is_over { return }
  @stroke = [point]
  @stroke_hand = drawn_by
  @has_slipped = false
}

pub fn continue_stroke(point: Point) {
  last = @stroke.last() else return
  if not point.is_within(per_cell / 2, last) { @stroke.push(point) }
}

// How far the stroke has been from where it began.
pub fn stroke_reach() -> F64 {
  @stroke.map(point => point.distance(@stroke[0])).max() else 0.0
}

pub fn finish_stroke() {
  is_slip = tracing.is_slip(sheet, game.round.line, @stroke)
  replace_line(@line)
  @has_slipped = is_slip
}

pub fn drop_stroke() { @stroke = [] }

pub fn replace_line(take points: List<Point>) {
  drop_stroke_and_slip()
  edits.replace_line(points)
}

pub fn clear_line() { replace_line([]) }

pub fn undo() {
  if edits.undo() { drop_stroke_and_slip() }
}

pub fn redo() {
  if edits.redo() { drop_stroke_and_slip() }
}

fn drop_stroke_and_slip() {
  drop_stroke()
  @has_slipped = false
}
