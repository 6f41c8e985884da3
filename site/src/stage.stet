// The canvas that the show is painted on.
import browser
import ./camera { Camera }
import ./paint/scene { paint_scene }
import ./poster { poster_tower }
import ./pulse { pulses_at }
import ./rules/jolt { Beat }
import ./rules/weighing { weigh }

pub view Stage() {
  <canvas
    class="stage"
    role="img"
    aria-label="The stage"
    on.mount={await animate(element)}
  ></canvas>
}

fn animate(canvas: HTMLCanvasElement) {
  pen = canvas.get_context("2d", alpha: false) else return
  tower = poster_tower()
  loop {
    _ = await Window.next_frame()
    (width, height) = fit_to_screen(canvas)
    paint_scene(pen, Camera(width, height, 4.6, 5.5), tower, pulses_at(0.0, weigh(tower), Beat {}))
  }
}

// Gives the canvas one pixel for each of the screen's, and returns its size in CSS pixels.
fn fit_to_screen(canvas: HTMLCanvasElement) -> (F64, F64) {
  (width, height) = (F64(max(canvas.client_width, 1)), F64(max(canvas.client_height, 1)))
  density = min(window.device_pixel_ratio, 2.0)
  (across, down) = ((width * density).to_int_clamped(), (height * density).to_int_clamped())
  if canvas.width != across { canvas.width = across }
  if canvas.height != down { canvas.height = down }
  (width, height)
}
