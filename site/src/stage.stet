// The canvas that the show is painted on, and the pointer that plays on it.
import browser
import ./frames
import ./keys
import ./play
import ./rules/geometry { Point, point }

// A piece is held this many pixels above a finger, which would otherwise hide it.
const finger_clearance = 60.0

// The two halves of a double click or tap are no more than this many pixels apart.
const double_click_reach = 24.0

// Where in the window the Interval card was last pressed during the latest pause.
var interval_press: Point? = none

pub fn note_interval_press(event: PointerEvent) { @interval_press = in_window(event) }

pub view Stage() {
  // The pointer that will set the piece down when it's lifted.
  var pressed: Int? = none
  var takes_presses = false

  // If that pointer is lifted here, it was only the second half of a double click.
  var stray_spot: Point? = none

  // A button that starts or resumes a show vanishes as it's clicked, so the second half of a double
  // click would land on the stage.
  task ignore_stray_presses {
    restart on play.is_running

    @pressed = none
    @takes_presses = false
    if not play.is_running { @interval_press = none }
    await sleep(350ms)
    @takes_presses = true
  }

  // A drag that was holding a withdrawn piece mustn't set the next one down.
  task call_off_drag {
    restart on play.withdrawals

    @pressed = none
  }

  fn press(event: PointerEvent) {
    if event.button != 0 or is_right_click(event) { return }

    // Against a deadline there's no time to spare, so a press is judged by where it ends.
    has_deadlines = play.is_opening_night and play.phase == :building
    if @pressed is not none or not (@takes_presses or has_deadlines) { return }
    @pressed = event.id
    @stray_spot = if @takes_presses { none } else { @interval_press }
    aim(event)
  }

  fn lift(event: PointerEvent) {
    if @pressed != event.id { return }
    @pressed = none
    is_stray =
      @stray_spot is some(spot) and (in_window(event) - spot).length() <= double_click_reach
    if not is_stray { play.place() }
    if event.touch { play.stop_aiming() }
  }

  // A tap's click is called off, since it would go to any card that had opened under the finger.
  <canvas
    id="stage"
    class="stage"
    class.holding={play.has_piece}
    role="application"
    aria-label="The stage"
    tabindex="0"
    on.mount={await frames.animate(element)}
    on.mousedown={if is_right_click(event) { play.turn() }}
    on.pointerdown={press(event)}
    on.pointermove={if @pressed is none or @pressed == event.id { aim(event) }}
    on.pointerup={lift(event)}
    on.pointercancel={if @pressed == event.id { @pressed = none }}
    on.touchend={event.prevent_default()}
    on.contextmenu={event.prevent_default()}
    on.keydown={keys.set_down(event)}
  ></canvas>
}

// A button that kept the focus would take the space bar for itself.
pub fn focus_stage() { Window.focus("stage") }

// On a Mac, that may be a click with Control. During a drag, it sends only a mousedown.
fn is_right_click(event: PointerEvent) -> Bool {
  event.button == 2 or (event.button == 0 and event.ctrl)
}

fn in_window(event: PointerEvent) -> Point { point(event.client_x, event.client_y) }

fn aim(event: PointerEvent) {
  y = if event.touch { event.y - finger_clearance } else { event.y }
  play.aim(point(event.x, y), frames.framing.camera)
}
