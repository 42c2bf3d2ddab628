// Moves the car by the pointer and by the arrow keys.
import ./desk
import ./lift { Position }

// The position is kept unrounded here, so that many small moves add up.
data Drag { pointer: Int, client_x: F64, client_y: F64, across: F64, back: F64 }

var drag: Drag? = none

pub fn grab(event: PointerEvent) {
  if event.button != 0 or desk.held_at is not none { return }
  from = desk.job.position
  @drag = Drag {
    pointer: event.id,
    client_x: event.client_x,
    client_y: event.client_y,
    across: F64(from.across),
    back: F64(from.back),
  }

  desk.hold(from)
}

pub fn follow(event: PointerEvent, mm_per_pixel: F64) {
  last = drag_of(event) else return
  rate = if event.shift { mm_per_pixel / 10.0 } else { mm_per_pixel }
  across = last.across + (event.client_x - last.client_x) * rate
  back = last.back - (event.client_y - last.client_y) * rate
  @drag = Drag { ..last, client_x: event.client_x, client_y: event.client_y, across, back }
  desk.hold(
    Position.nearest(across.round().to_int() else return, back.round().to_int() else return)
  )
}

pub fn release(event: PointerEvent) {
  if drag_of(event) is not none and desk.held_at is some(position) {
    desk.change_setup(:move(position))
  }
}

pub fn cancel() { desk.hold(none) }

// A second finger has no drag, and nor has a pointer whose drag was ended by Escape or Undo.
fn drag_of(event: PointerEvent) -> Drag? {
  current = try @drag
  if current.pointer == event.id and desk.held_at is not none { current } else { none }
}

pub fn press(event: KeyEvent) {
  if event.ctrl or event.alt or event.meta { return }
  step: i32 = if event.shift { 10 } else { 1 }
  match event.key {
    "ArrowLeft" => desk.change_setup(:nudge(-step, 0))
    "ArrowRight" => desk.change_setup(:nudge(step, 0))
    "ArrowUp" => desk.change_setup(:nudge(0, step))
    "ArrowDown" => desk.change_setup(:nudge(0, -step))
    "Escape" => cancel()
    else => return
  }

  event.prevent_default()
}
