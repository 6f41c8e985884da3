// One piece of furniture on the stage.
import ./furniture { Furniture }
import ./geometry { Bounds, Point, Polygon, balance_of, bounds_of, heading, point }

const pit_depth = 5.0

pub data Motion { velocity: Point = point(0.0, 0.0), spin: F64 = 0.0 }

pub data Body {
  kind: Furniture,
  // This is the center of mass.
  position: Point,
  angle: F64,
  motion: Motion = Motion {},
  inertia: F64,
  // `shape` is upright, around the center of mass, and `parts` is where that is on the stage.
  shape: List<Polygon>,
  parts: List<Polygon>,
  bounds: Bounds,
  // How long it's been since anything in this piece's stack moved.
  calm_ticks: Int = 0,
}

pub fn Body.new(kind: Furniture, position: Point, angle: F64 = 0.0) -> Body {
  balance = balance_of(kind.parts())
  shape = kind.parts().map(part => part.moved(heading(0.0), -balance.center))
  parts = shape.map(part => part.moved(heading(angle), position))
  inertia = F64(kind.kilograms) * balance.spread
  Body { kind, position, angle, inertia, shape, bounds: bounds_of(parts), parts }
}

pub fn Body.move_by(edit self, shift: Point, turn: F64 = 0.0) {
  @position += shift
  @angle += turn
  facing = heading(@angle)
  @parts = @shape.map(part => part.moved(facing, @position))
  @bounds = bounds_of(@parts)
}

// Whether it has fallen out of sight into the orchestra pit, where it takes no further part.
pub fn Body.is_in_pit(self) -> Bool { @bounds.top < -pit_depth }

pub fn Body.velocity_at(self, spot: Point) -> Point {
  @motion.velocity + (spot - @position).perpendicular() * @motion.spin
}
