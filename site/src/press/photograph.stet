// Takes the photograph: the stage as the flashbulb lights it.
import browser
import ./halftone { Dot, halftone }
import ../camera { Camera }
import ../paint/band { paint_band }
import ../paint/brush { Brush, ink }
import ../paint/hall { paint_apron, paint_backdrop }
import ../paint/pieces { outline_of, paint_body }
import ../pulse { pulses_at }
import ../rules/drums { Drum }
import ../rules/show { Show }

const screen_step = 4

pub fn photograph(show: Show, width: Int, height: Int) -> List<Dot> {
  film = document.create_element("canvas")
  film.width = width
  film.height = height
  pen = film.get_context("2d", will_read_frequently: true) else return []
  var ceiling = 2.5
  for body in show.pile.bodies { ceiling = max(ceiling, body.bounds.top + 0.4) }
  expose(pen, Camera(F64(width), F64(height), ceiling, 5.6), show)
  halftone(pen.get_image_data(0, 0, width, height).data.list(), width, screen_step)
}

// The flash bleaches the backdrop, and throws a hard shadow on it.
fn expose(pen: CanvasRenderingContext2D, camera: Camera, show: Show) {
  brush = Brush(pen, camera)
  view = camera.view()
  paint_backdrop(brush, view)
  brush.block("#ffffffec", view.left, view.bottom, view.right, view.top)
  for body in show.pile.bodies {
    brush.at(0.16, -0.1, 0.0, () => brush.wash("#00000024", outline_of(body)))
  }

  for drum in Drum.all {
    brush.line(ink, 0.035, "M{drum.middle} 0.08 v0.3 m-0.3 -0.06 l0.06 -0.24 m0.48 0 l0.06 0.24")
  }

  paint_band(brush, pulses_at(show.time(), show.loads, show.last_beat))
  for body in show.pile.bodies { paint_body(brush, body) }
  paint_apron(brush, view)
}
