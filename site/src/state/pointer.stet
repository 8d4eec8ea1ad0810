// What a mouse, a pen or a finger does on the map. One finger uses the tool, and two move the map.
import extra/gestures
import ../land/atlas { sheet }
import ../rules/grid { Cell }
import ../rules/point { cell_under }
import ./game
import ./keyboard
import ./survey
import ./viewport { point_of }
import ./weather

var pointers = gestures.Pointers.new()

// The id of the pointer that began the latest stroke.
var pencil_holder = 0

// Where the pointer is in the frame, while it's there. The map can move under it.
var latest_move: PointerEvent? = none
pub live hovered = @latest_move.map(event => cell_of(event))

// A finger that was on the last map is never reported as lifted.
task follow_the_map {
  restart on survey.id

  @pointers = gestures.Pointers.new()
}

pub fn press(event: PointerEvent) {
  if event.button != 0 { return }
  keyboard.put_away()
  @pointers.press(event)
  if @pointers.count() > 1 {
    game.drop_stroke()
  } else if weather.has_cleared {
    game.follow(cell_of(event))
  } else if game.tool == :pencil {
    @pencil_holder = event.id
    game.begin_stroke(point_of(event))
  }
}

pub fn move(event: PointerEvent) {
  if is_bystander(event) { return }
  @latest_move = event
  motion = @pointers.move(event)
  if game.is_drawing {
    game.continue_stroke(point_of(event))
  } else if motion is some(drag) and (viewport.scale > 1.0 or drag.pointer_count > 1) {
    viewport.follow(drag, event.width, event.height)
  } else if weather.has_cleared {
    game.follow(cell_of(event))
  }
}

pub fn lift(event: PointerEvent) {
  if is_bystander(event) { return }
  is_tap = @pointers.lift(event)
  if game.is_drawing {
    game.finish_stroke()
  } else if is_tap and game.tool == :dropper {
    game.test_drop(cell_of(event))
  }
}

pub fn leave() { @latest_move = none }

pub fn cancel(event: PointerEvent) {
  if is_bystander(event) { return }
  @pointers.cancel(event)
  game.drop_stroke()
}

// While the whole map shows, a plain turn of the wheel is left to scroll the page.
pub fn turn_wheel(event: PointerEvent) {
  motion = gestures.wheel(event)
  if motion.scale == 1.0 and viewport.scale == 1.0 { return }
  event.prevent_default()
  viewport.follow(motion, event.width, event.height)
}

// A mouse or a pen can cross the map while a finger is drawing.
fn is_bystander(event: PointerEvent) -> Bool { game.is_drawing and event.id != @pencil_holder }

fn cell_of(event: PointerEvent) -> Cell { cell_under(sheet, point_of(event)) }
