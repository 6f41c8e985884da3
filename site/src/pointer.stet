// The mouse, pen or finger on the stage, and whether its press sets the piece down.
import ./frames
import ./play
import ./rules/geometry { Point, point }

// A piece is held this many pixels above a finger, which would otherwise hide it.
const finger_clearance = 60.0

// The two halves of a double click or tap are no further apart than this, in time and in pixels.
const double_click_time = 350ms
const double_click_reach = 24.0

// A button that starts or resumes a show vanishes as it's clicked, so the second half of a double
// click would land on the stage. The guard is up for as long as that could happen. It has the spot
// in the window where the Interval card was pressed, if it was.
type Guard = down | up(card_spot: Point?)

// A press that sets the piece down as it's lifted, unless that's at the stray spot.
data Drag { pointer: Int, stray_spot: Point? = none }

var guard = Guard.up(none)
var drag: Drag? = none

task guard_against_double_clicks {
  restart on play.is_running

  if play.is_running {
    await sleep(double_click_time)
    @guard = :down
  } else {
    @guard = :up(none)
  }
}

// A drag doesn't outlast a pause, and one that was holding a withdrawn piece mustn't set the next
// one down.
task call_off_drag {
  restart on play.is_running, play.withdrawals

  @drag = none
}

// The drag that a press begins, or none if the press doesn't count. Against a deadline there's no
// time to wait for the guard, so a press is then judged by where it ends.
fn drag_by(pointer: Int) -> Drag? {
  match @guard {
    :down => Drag { pointer }
    :up(card_spot) if play.has_deadlines => Drag { pointer, stray_spot: card_spot }
    :up(_) => none
  }
}

pub fn press_on_card(event: PointerEvent) { @guard = :up(in_window(event)) }

pub fn press(event: PointerEvent) {
  if event.button != 0 or is_right_click(event) or @drag is not none { return }
  @drag = drag_by(event.id)
  if @drag is not none { aim(event) }
}

pub fn move(event: PointerEvent) {
  if @drag is none or @drag?.pointer == event.id { aim(event) }
}

pub fn lift(event: PointerEvent) {
  ended = end_drag(event) else return
  is_stray =
    ended.stray_spot is some(spot) and (in_window(event) - spot).length() <= double_click_reach
  if not is_stray { play.place() }
  if event.touch { play.stop_aiming() }
}

pub fn cancel(event: PointerEvent) { _ = end_drag(event) }

// Ends the drag and returns it, if it's this pointer's.
fn end_drag(event: PointerEvent) -> Drag? {
  if @drag?.pointer == event.id { @drag.take() } else { none }
}

// On a Mac, that may be a click with Control. During a drag, it sends only a mousedown.
pub fn is_right_click(event: PointerEvent) -> Bool {
  event.button == 2 or (event.button == 0 and event.ctrl)
}

fn in_window(event: PointerEvent) -> Point { point(event.client_x, event.client_y) }

fn aim(event: PointerEvent) {
  y = if event.touch { event.y - finger_clearance } else { event.y }
  play.aim(point(event.x, y), frames.framing.camera)
}
