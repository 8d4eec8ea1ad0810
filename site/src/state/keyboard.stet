// Playing without a pointer: the arrow keys move a crosshair, Enter taps where it is, and D
// holds the pencil down there.
import widgets/shortcuts { Command }
import ../land/atlas { sheet }
import ../rules/grid { Cell }
import ../rules/point { center_of }
import ./debrief
import ./game
import ./journeys
import ./pencil
import ./survey
import ./tap { Tap }
import ./tools
import ./viewport
import ./weather

const long_step = 5

// This is none until a key is pressed on the map.
pub var crosshair: Cell? = none

pub live is_pencil_down = pencil.hand == :keys

pub fn put_away() {
  @crosshair = none
  if @is_pencil_down { pencil.drop_stroke() }
}

// The last map is removed without hearing that it has lost the focus.
task follow_the_map {
  restart on survey.id

  put_away()
}

pub fn press_on_map(event: KeyEvent) {
  if event.ctrl or event.meta or event.alt { return }
  step = if event.shift { long_step } else { 1 }
  match event.key {
    "ArrowLeft" => move_by(-step, 0)
    "ArrowRight" => move_by(step, 0)
    "ArrowUp" => move_by(0, -step)
    "ArrowDown" => move_by(0, step)
    "Enter" | " " | "d" | "D" if event.repeat => {}
    "Enter" | " " | "d" | "D" if @is_pencil_down => pencil.finish_stroke()
    "Enter" | " " => tap_crosshair(event.time_stamp)
    "d" | "D" => put_pencil_down()
    "Escape" if @is_pencil_down => pencil.drop_stroke()
    "+" | "=" => zoom_by(2.0)
    "-" => zoom_by(0.5)
    else => return
  }

  event.prevent_default()
}

// The crosshair starts in the middle of the northern edge, where a line is likely to begin.
fn move_by(across: Int, down: Int) {
  from = @crosshair else sheet.cell_at(sheet.columns / 2, 0)
  to = sheet.cell_at(
    (sheet.column_of(from) + across).clamp(0, sheet.columns - 1),
    (sheet.row_of(from) + down).clamp(0, sheet.rows - 1),
  )

  @crosshair = to
  viewport.center_on(center_of(sheet, to))
  if @is_pencil_down { pencil.continue_stroke(center_of(sheet, to)) }
  if weather.has_cleared { journeys.follow(to) }
}

fn zoom_by(factor: F64) {
  viewport.zoom_by(factor)
  if @crosshair is some(cell) { viewport.center_on(center_of(sheet, cell)) }
}

fn put_pencil_down() {
  if game.round.is_over or tools.in_hand != :pencil or pencil.hand == :pointer { return }
  move_by(0, 0)  // This brings the crosshair out, and into sight.
  if @crosshair is some(cell) { pencil.begin_stroke(center_of(sheet, cell), :keys) }
}

fn tap_crosshair(time: F64) {
  cell = @crosshair else return move_by(0, 0)
  if weather.has_cleared { return debrief.choose_at(cell) }
  tap = Tap { spot: :at_crosshair(cell), time }
  if game.round.is_over or pencil.hand == :pointer or tools.repeats_fifth_drop(tap) { return }
  match tools.in_hand {
    :dropper => tools.test_drop(cell, tap)
    :pencil => {
      pencil.begin_stroke(center_of(sheet, cell), :keys)
      pencil.finish_stroke()
    }
  }
}

pub type Shortcut = pencil | dropper | undo | redo

pub const commands: List<Command<Shortcut>> = [
  Command { id: :pencil, label: "Pencil", keys: "p" },
  Command { id: :dropper, label: "Test drop", keys: "t" },
  Command { id: :undo, label: "Undo", keys: "mod+z" },
  Command { id: :redo, label: "Redo", keys: "mod+shift+z" },
]

var listener = shortcuts.Listener()

pub fn press_anywhere(event: KeyEvent) {
  if event.key == "Escape" { debrief.clear_choice() }
  shortcut = @listener.press(event, commands) else return
  if game.round.is_over { return }
  match shortcut {
    :pencil => tools.pick_up(:pencil)
    :dropper => if game.round.drops_left() > 0 { tools.pick_up(:dropper) }
    :undo => pencil.undo()
    :redo => pencil.redo()
  }
}
