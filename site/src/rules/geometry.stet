// Convex polygons. Lengths are in meters, and y points up.
import vectors { Vec2, vec2 }

pub type Point = Vec2<F64>

pub fn point(x: F64, y: F64) -> Point { vec2(x, y) }

// The unit vector at this angle, counterclockwise from the x axis.
pub fn heading(angle: F64) -> Point { point(angle.cos(), angle.sin()) }

pub data Bounds { left: F64, bottom: F64, right: F64, top: F64 }

pub fn Bounds.around(points: [Point]) -> Bounds {
  var low = points[0], high = points[0]
  for at in points {
    low = low.min(at)
    high = high.max(at)
  }

  Bounds { left: low.x, bottom: low.y, right: high.x, top: high.y }
}

pub fn Bounds.is_within(self, distance: F64, other: Bounds) -> Bool {
  @left - distance <= other.right
    and other.left - distance <= @right
    and @bottom - distance <= other.top
    and other.bottom - distance <= @top
}

// The corners go counterclockwise.
pub type Polygon { pub readonly corners: List<Point>, pub readonly bounds: Bounds }
  claim not @corners.is_empty()

pub fn Polygon.new(take corners: List<Point>) -> Polygon {
  bounds = Bounds.around(corners)
  Polygon { corners, bounds }
}

pub fn rectangle(left: F64, bottom: F64, right: F64, top: F64) -> Polygon {
  Polygon([point(left, bottom), point(right, bottom), point(right, top), point(left, top)])
}

// A shape that's centered on x = 0, with a different half-width at its bottom and its top.
pub fn taper(bottom: F64, bottom_reach: F64, top: F64, top_reach: F64) -> Polygon {
  Polygon([
    point(-bottom_reach, bottom),
    point(bottom_reach, bottom),
    point(top_reach, top),
    point(-top_reach, top),
  ])
}

pub fn bounds_of(parts: [Polygon]) -> Bounds { Bounds.around(parts.flat_map(part => part.corners)) }

pub data Edge { from: Point, to: Point }

pub fn Polygon.edge(self, index: Int) -> Edge {
  Edge { from: @corners[index], to: @corners[(index + 1) % @corners.size] }
}

pub fn Edge.direction(self) -> Point { (@to - @from).normalize_or_zero() }

pub fn Edge.outward(self) -> Point { -@direction().perpendicular() }

// Turns the polygon about the origin, and then shifts it.
pub fn Polygon.moved(self, facing: Point, shift: Point) -> Polygon {
  Polygon(@corners.map(corner => corner.rotate(facing) + shift))
}

// `spread` is the mean square distance from the center, so the moment of inertia of one kilogram.
pub data Balance { center: Point, spread: F64 }

pub fn balance_of(parts: [Polygon]) -> Balance {
  var area = 0.0, first_moment = point(0.0, 0.0), second_moment = 0.0
  for part in parts {
    // Each edge makes a triangle with the origin.
    for index in 0..part.corners.size {
      Edge { from, to } = part.edge(index)
      triangle = from.cross(to) / 2.0
      area += triangle
      first_moment += (from + to) * (triangle / 3.0)
      second_moment += triangle * (from.dot(from) + from.dot(to) + to.dot(to)) / 6.0
    }
  }

  center = first_moment * (1.0 / area)
  Balance { center, spread: second_moment / area - center.dot(center) }
}
