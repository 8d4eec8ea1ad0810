// The round that's being played, and the stroke that the player is in the middle of.
import extra/undo
import ../land/atlas { MapId, sheet }
import ../rules/grid { Cell }
import ../rules/point { Point, per_cell }
import ../rules/round { Round }
import ../rules/terrain { Terrain }
import ../rules/tracing
import ./saves { saved_journal }
import ./survey

pub type Hand = pointer | keys

// If another tab has changed the line, this tab's Undo would bring back one that's out of date.
live saved = saved_journal(on.outside_change: if @round.line != @known_line { forget_strokes() })

pub live round: Round = @saved.value.round_on(survey.id)

// Whether the latest stroke was too far from the line to change it.
pub var has_slipped = false

var stroke: List<Point> = []
var stroke_hand = Hand.pointer
var history = undo.History<List<Point>>.new(max_steps: 100)

// The line that the history leads up to.
var known_line: List<Point> = []

// The line that this tab last put on each map. The round has another only by another tab's doing.
var own_lines = Map<MapId, List<Point>>()
pub live own_line: List<Point> = @own_lines.get(survey.id) else []

// The map that was last tidied up for, and whether its round was over.
var tidied_for: (MapId, Bool)? = none

// What's holding the pencil down, if anything is.
pub live hand: Hand? = if @stroke.is_empty() { none } else { @stroke_hand }

pub live can_undo = @history.can_undo() and not @round.is_over
pub live can_redo = @history.can_redo() and not @round.is_over

// The line as it would be if the pencil were lifted now.
pub live line = tracing.traced(sheet, @round.line, @stroke)

pub fn spend_drop(terrain: Terrain, cell: Cell) { change_round(it => it.spend_drop(terrain, cell)) }
pub fn end_round() { change_round(it => it.call_storm()) }
pub fn try_again() { change_round(it => it.try_again()) }

// This follows the round and not the buttons, since another tab can end it or try again.
task tidy_up {
  restart on survey.id, @round.is_over

  tidy()
}

fn tidy() {
  stage = (survey.id, @round.is_over)
  if @tidied_for == stage { return }
  @tidied_for = stage
  forget_strokes()
}

fn forget_strokes() {
  @history.clear()
  @has_slipped = false
  @known_line = @round.line
}

pub fn begin_stroke(point: Point, drawn_by: Hand) {
  if @round.is_over { return }
  @stroke = [point]
  @stroke_hand = drawn_by
  @has_slipped = false
}

pub fn continue_stroke(point: Point) {
  last = @stroke.last() else return
  if not point.is_within(per_cell / 2, last) { @stroke.push(point) }
}

// How far the stroke has been from where it began.
pub fn stroke_reach() -> F64 {
  @stroke.map(point => point.distance(@stroke[0])).max() else 0.0
}

pub fn finish_stroke() {
  is_slip = tracing.is_slip(sheet, @round.line, @stroke)
  replace_line(@line)
  @has_slipped = is_slip
}

pub fn drop_stroke() { @stroke = [] }
pub fn clear_line() { replace_line([]) }

pub fn receive_line(points: [Point]) {
  change_round(it => it.restart_with_same_drops())
  tidy()  // Left to `tidy_up`, this would come later, and forget the step of Undo.
  replace_line(points)
}

fn replace_line(take points: List<Point>) {
  if points != @round.line { @history.record(@round.line) }
  keep_line(points)
}

pub fn undo_stroke() {
  var points = copy @round.line
  if @history.undo(edit points) { keep_line(points) }
}

pub fn redo_stroke() {
  var points = copy @round.line
  if @history.redo(edit points) { keep_line(points) }
}

fn keep_line(points: [Point]) {
  drop_stroke()
  @has_slipped = false
  change_round(it => it.redraw(points))
  @known_line = @round.line
  @own_lines[survey.id] = @round.line
}

fn change_round(make_change: fn(edit Round)) { @saved.change(survey.id, make_change) }
