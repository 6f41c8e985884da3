// Paints one frame of the stage.
import browser
import ./band { paint_band, paint_warnings }
import ./brush { Brush }
import ./hall { paint_apron, paint_backdrop }
import ./pieces { paint_body }
import ../camera { Camera }
import ../pulse { Pulse }
import ../rules/body { Body }

pub fn paint_scene(pen: CanvasRenderingContext2D, camera: Camera, bodies: [Body], pulses: [Pulse]) {
  brush = Brush(pen, camera)
  paint_backdrop(brush, camera.view())
  paint_band(brush, pulses)
  for body in bodies { paint_body(brush, body) }
  paint_warnings(brush, pulses)
  paint_apron(brush, camera.view())
}
