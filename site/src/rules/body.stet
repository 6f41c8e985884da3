// One piece of furniture on the stage.
import ./furniture { Furniture }
import ./geometry { Bounds, Point, Polygon, balance_of, bounds_of, heading, point }

pub data Motion { velocity: Point = point(0.0, 0.0), spin: F64 = 0.0 }

// The velocity of the spot that's `arm` away from the center of mass.
pub fn Motion.at(self, arm: Point) -> Point { @velocity + arm.perpendicular() * @spin }

pub data Body {
  id: Int,
  kind: Furniture,
  // This is the center of mass.
  position: Point,
  angle: F64,
  motion: Motion = Motion {},
  inertia: F64,
  // `shape` is upright, around the center of mass, and `parts` is where that is on the stage.
  shape: List<Polygon>,
  parts: List<Polygon>,
  bounds: Bounds,
  // How long it's been since anything in this piece's stack moved.
  calm_ticks: Int = 0,
}

pub fn Body.new(id: Int, kind: Furniture, position: Point, angle: F64 = 0.0) -> Body {
  balance = balance_of(kind.parts())
  shape = kind.parts().map(part => part.moved(heading(0.0), -balance.center))
  parts = shape.map(part => part.moved(heading(angle), position))
  inertia = F64(kind.kilograms) * balance.spread
  Body { id, kind, position, angle, inertia, shape, bounds: bounds_of(parts), parts }
}

pub fn Body.move_by(edit self, shift: Point, turn: F64 = 0.0) {
  @position += shift
  @angle += turn
  facing = heading(@angle)
  @parts = @shape.map(part => part.moved(facing, @position))
  @bounds = bounds_of(@parts)
}
