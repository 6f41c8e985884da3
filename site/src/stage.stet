// The canvas that the show is painted on.
import browser
import ./frames
import ./keys
import ./play
import ./pointer

pub view Stage() {
  // A tap's click is called off, since it would go to any card that had opened under the finger.
  <canvas
    id="stage"
    class="stage"
    class.holding={play.has_piece}
    role="application"
    aria-label="The stage"
    tabindex="0"
    on.mount={await frames.animate(element)}
    on.mousedown={if pointer.is_right_click(event) { play.turn() }}
    on.pointerdown={pointer.press(event)}
    on.pointermove={pointer.move(event)}
    on.pointerup={pointer.lift(event)}
    on.pointercancel={pointer.cancel(event)}
    on.touchend={event.prevent_default()}
    on.contextmenu={event.prevent_default()}
    on.keydown={keys.press_on_stage(event)}
  ></canvas>
}

// A button that kept the focus would take the space bar for itself.
pub fn focus_stage() { Window.focus("stage") }
