// Fits the stage, which is measured in meters, into a picture, which is measured in pixels.
import ./rules/geometry { Bounds, Point, point }

// The drummers sit below the drums, and the footlights are below them.
const lowest = -2.45

// `scale` is in pixels a meter.
pub data Camera { width: F64, height: F64, scale: F64 }

// Shows everything up to `ceiling`, and at least `breadth` from side to side.
pub fn Camera.new(width: F64, height: F64, ceiling: F64, breadth: F64) -> Camera {
  Camera { width, height, scale: min(height / (ceiling - lowest), width / breadth) }
}

pub fn Camera.to_stage(self, pixel: Point) -> Point {
  point((pixel.x - @width / 2.0) / @scale, (@height - pixel.y) / @scale + lowest)
}

pub fn Camera.to_pixel(self, at: Point) -> Point {
  point(@width / 2.0 + at.x * @scale, @height - (at.y - lowest) * @scale)
}

pub fn Camera.view(self) -> Bounds {
  corner = @to_stage(point(@width, 0.0))
  Bounds { left: -corner.x, bottom: lowest, right: corner.x, top: corner.y }
}
