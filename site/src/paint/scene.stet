// Paints one frame of the stage.
import browser
import ./brush { Brush }
import ./hall { paint_apron, paint_backdrop }
import ../camera { Camera }

pub fn paint_scene(pen: CanvasRenderingContext2D, camera: Camera) {
  brush = Brush(pen, camera)
  paint_backdrop(brush, camera.view())
  paint_apron(brush, camera.view())
}
