// What a mouse, a pen or a finger does on the map.
import extra/gestures
import ../land/atlas { sheet }
import ../rules/point { Point, cell_under, per_cell }
import ./game
import ./weather
import ../rules/grid { Cell }

var pointers = gestures.Pointers.new()

pub fn press(event: PointerEvent) {
  if event.button != 0 { return }
  @pointers.press(event)
  if @pointers.count() > 1 {
    game.drop_stroke()
  } else if weather.has_cleared {
    game.follow(cell_of(event))
  } else if game.tool == :pencil {
    game.begin_stroke(point_of(event))
  }
}

pub fn move(event: PointerEvent) {
  _ = @pointers.move(event)
  if weather.has_cleared { game.follow(cell_of(event)) }
  game.continue_stroke(point_of(event))
}

pub fn lift(event: PointerEvent) {
  is_tap = @pointers.lift(event)
  if game.is_drawing {
    game.finish_stroke()
  } else if is_tap and game.tool == :dropper {
    game.test_drop(cell_of(event))
  }
}

pub fn cancel(event: PointerEvent) {
  @pointers.cancel(event)
  game.drop_stroke()
}

fn cell_of(event: PointerEvent) -> Cell { cell_under(sheet, point_of(event)) }

// A stroke that runs off the map follows its edge.
fn point_of(event: PointerEvent) -> Point {
  (width, height) = (sheet.columns * per_cell, sheet.rows * per_cell)
  Point {
    x: (event.x / event.width * F64(width)).round().to_int_clamped(0, width),
    y: (event.y / event.height * F64(height)).round().to_int_clamped(0, height),
  }
}
