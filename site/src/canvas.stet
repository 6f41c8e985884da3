// What the stage's canvas and the newspaper's have in common.
import browser

// Gives the canvas one pixel for each of the screen's, and returns its size in CSS pixels.
pub fn fit_to_screen(canvas: HTMLCanvasElement) -> (F64, F64) {
  (width, height) = (F64(max(canvas.client_width, 1)), F64(max(canvas.client_height, 1)))
  density = min(window.device_pixel_ratio, 2.0)
  (across, down) = ((width * density).to_int_clamped(), (height * density).to_int_clamped())
  if canvas.width != across { canvas.width = across }
  if canvas.height != down { canvas.height = down }
  (width, height)
}
