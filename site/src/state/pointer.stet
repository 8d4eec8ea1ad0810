// What a mouse, a pen or a finger does on the map. One finger uses the tool, and two move the map.
import extra/gestures
import ../land/atlas { sheet }
import ../rules/grid { Cell }
import ../rules/point { cell_under }
import ./callouts
import ./debrief
import ./journeys
import ./keyboard
import ./pencil
import ./survey
import ./tap { Tap }
import ./tools
import ./viewport { point_of }
import ./weather

// Once a stroke has been this many screen pixels from its start, it can't turn into a pinch.
const pinch_reach = 40.0

var pointers = gestures.Pointers.new()

// The press that began a pointer's latest stroke, and whether that has been beyond `pinch_reach`.
var stroke_start = PointerEvent {}
var has_gone_far = false

// The ids of the pointers that came down too late for a pinch. They do nothing until they lift.
var palms = Set<Int>()

// A press that repeats the fifth drop's tap. It only draws if it turns into a drag.
var held_back: PointerEvent? = none

// Where the pointer is in the frame, while it's there. The map can move under it.
var latest_move: PointerEvent? = none
pub live hovered = @latest_move.map(event => cell_of(event))

// A finger that was on the last map is never reported as lifted.
task follow_the_map {
  restart on survey.id

  @pointers = gestures.Pointers.new()
  @palms = Set()
}

pub fn press(event: PointerEvent) {
  if event.button != 0 { return }
  @palms.swap_remove(event.id)  // A mouse's release can go unheard.
  if is_bystander(event) and stroke_carries_on(event.width) {
    @palms.add(event.id)
    return
  }

  keyboard.put_away()
  @held_back = none
  @pointers.press(event)
  if @pointers.count() > 1 {
    pencil.drop_stroke()
  } else if weather.has_cleared {
    journeys.follow(cell_of(event))
  } else if tools.in_hand == :pencil {
    if tools.repeats_fifth_drop(tap_of(event)) { @held_back = event } else { begin_stroke(event) }
  }
}

fn begin_stroke(start: PointerEvent) {
  @held_back = none
  @stroke_start = start
  @has_gone_far = false
  pencil.begin_stroke(point_of(start), :pointer)
}

fn stroke_carries_on(frame_width: F64) -> Bool {
  if pencil.hand == :pointer { return @has_gone_far }
  viewport.in_pixels(pencil.stroke_reach(), frame_width) > pinch_reach
}

pub fn move(event: PointerEvent) {
  if is_bystander(event) { return }
  @latest_move = event
  motion = @pointers.move(event)
  if motion is not none and @held_back is some(start) { begin_stroke(start) }
  if pencil.hand == :pointer {
    if pixels_between(@stroke_start, event) > pinch_reach { @has_gone_far = true }
    pencil.continue_stroke(point_of(event))
  } else if motion is some(drag) and (viewport.scale > 1.0 or drag.pointer_count > 1) {
    viewport.follow(drag, event.width, event.height)
  } else if weather.has_cleared {
    journeys.follow(cell_of(event))
  }
}

pub fn lift(event: PointerEvent) {
  if @palms.swap_remove(event.id) { return }
  is_tap = @pointers.lift(event)
  if is_bystander(event) { return }
  if pencil.hand == :pointer {
    pencil.finish_stroke()
  } else if is_tap and weather.has_cleared {
    match callouts.letter_at(event.x, event.y) {
      some(letter) => debrief.choose(letter)
      none => debrief.choose_at(cell_of(event))
    }
  } else if is_tap and tools.in_hand == :dropper {
    tools.test_drop(cell_of(event), tap_of(event))
  }
}

pub fn leave(event: PointerEvent) {
  if @latest_move?.id == event.id { @latest_move = none }
}

pub fn cancel(event: PointerEvent) {
  if @palms.swap_remove(event.id) { return }
  @pointers.cancel(event)
  if not is_bystander(event) { pencil.drop_stroke() }
}

// While the whole map shows, a plain turn of the wheel is left to scroll the page.
pub fn turn_wheel(event: PointerEvent) {
  motion = gestures.wheel(event)
  if motion.scale == 1.0 and viewport.scale == 1.0 { return }
  event.prevent_default()
  viewport.follow(motion, event.width, event.height)
}

// A mouse or a pen can cross the map while a finger or the keys are drawing.
fn is_bystander(event: PointerEvent) -> Bool {
  @palms.has(event.id)
    or pencil.hand == :keys
    or (pencil.hand == :pointer and event.id != @stroke_start.id)
}

fn pixels_between(a: PointerEvent, b: PointerEvent) -> F64 {
  (a.client_x - b.client_x).hypot(a.client_y - b.client_y)
}

fn cell_of(event: PointerEvent) -> Cell { cell_under(sheet, point_of(event)) }

fn tap_of(event: PointerEvent) -> Tap {
  Tap { spot: :on_screen(event.client_x, event.client_y), time: event.time_stamp }
}
