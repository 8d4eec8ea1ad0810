// What a mouse, a pen or a finger does on the map. One finger uses the tool, and two move the map.
import extra/gestures
import ../land/atlas { sheet }
import ../rules/grid { Cell }
import ../rules/point { cell_under }
import ./game
import ./keyboard
import ./survey
import ./viewport { point_of }
import ./weather

var pointers = gestures.Pointers.new()

// The cell under the pointer, while that's over the map.
pub var hovered: Cell? = none

// A finger that was on the last map is never reported as lifted.
task follow_the_map {
  restart on survey.id

  @pointers = gestures.Pointers.new()
}

pub fn press(event: PointerEvent) {
  if event.button != 0 { return }
  keyboard.put_away()
  @pointers.press(event)
  if @pointers.count() > 1 {
    game.drop_stroke()
  } else if weather.has_cleared {
    game.follow(cell_of(event))
  } else if game.tool == :pencil {
    game.begin_stroke(point_of(event))
  }
}

pub fn move(event: PointerEvent) {
  @hovered = cell_of(event)
  motion = @pointers.move(event)
  if game.is_drawing {
    game.continue_stroke(point_of(event))
  } else if motion is some(drag) and (viewport.scale > 1.0 or drag.pointer_count > 1) {
    viewport.follow(drag, event.width, event.height)
  } else if weather.has_cleared {
    game.follow(cell_of(event))
  }
}

pub fn lift(event: PointerEvent) {
  is_tap = @pointers.lift(event)
  if game.is_drawing {
    game.finish_stroke()
  } else if is_tap and game.tool == :dropper {
    game.test_drop(cell_of(event))
  }
}

pub fn leave() { @hovered = none }

pub fn cancel(event: PointerEvent) {
  @pointers.cancel(event)
  game.drop_stroke()
}

// While the whole map shows, a plain turn of the wheel is left to scroll the page.
pub fn turn_wheel(event: PointerEvent) {
  motion = gestures.wheel(event)
  if motion.scale == 1.0 and viewport.scale == 1.0 { return }
  event.prevent_default()
  viewport.follow(motion, event.width, event.height)
}

fn cell_of(event: PointerEvent) -> Cell { cell_under(sheet, point_of(event)) }
