// Fits the stage, which is measured in meters, into a picture, which is measured in pixels.
import ./rules/body { Body }
import ./rules/drums { row_reach }
import ./rules/geometry { Bounds, Point, point }

// The drummers sit below the drums, and the footlights are below them.
const lowest = -2.45

const side_margin = 0.15

// `scale` is in pixels a meter, and the middle of the row is `shift` pixels right of the picture's.
pub data Camera { width: F64, height: F64, scale: F64, shift: F64 = 0.0 }

// Shows everything up to `ceiling`, and at least `breadth` from side to side.
pub fn Camera.new(width: F64, height: F64, ceiling: F64, breadth: F64) -> Camera {
  Camera { width, height, scale: min(height / (ceiling - lowest), width / breadth) }
}

// Pulls back and moves over, no further than it has to, until all that's within `reach` meters of
// the middle of the row is between these two columns of pixels.
pub fn Camera.between(self, left: F64, right: F64, reach: F64) -> Camera {
  scale = min(@scale, (right - left) / (2.0 * reach))
  middle = max(min(@width / 2.0, right - reach * scale), left + reach * scale)
  Camera { ..self, scale, shift: middle - @width / 2.0 }
}

// The reach that takes in the drums, and every piece that hasn't dropped out of the picture.
pub fn reach_of(bodies: [Body]) -> F64 {
  var reach = row_reach
  for body in bodies {
    if body.bounds.top > lowest {
      reach = max(reach, max(-body.bounds.left, body.bounds.right))
    }
  }

  reach + side_margin
}

pub fn Camera.to_stage(self, pixel: Point) -> Point {
  point((pixel.x - @width / 2.0 - @shift) / @scale, (@height - pixel.y) / @scale + lowest)
}

pub fn Camera.to_pixel(self, at: Point) -> Point {
  point(@width / 2.0 + @shift + at.x * @scale, @height - (at.y - lowest) * @scale)
}

pub fn Camera.view(self) -> Bounds {
  corner = @to_stage(point(@width, 0.0))
  Bounds { left: @to_stage(point(0.0, 0.0)).x, bottom: lowest, right: corner.x, top: corner.y }
}
