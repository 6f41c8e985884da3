// Finds where a piece would be set down, if it were lowered straight from where it's held.
import ./body { Body }
import ./contacts { drum_depth }
import ./drums { row_reach }
import ./furniture { Furniture }
import ./geometry { Polygon, point, rectangle }

const drum_row = rectangle(-row_reach, -drum_depth, row_reach, 0.0)

// A range of heights.
data Span { low: F64, high: F64 }

// Returns `held` moved straight down until it meets a piece or a drumhead. If it's held inside
// something, it rides up to the first place where it fits.
pub fn set_down(take held: Body, bodies: [Body]) -> Body {
  require held.position.x.abs() <= row_reach

  // Nothing can be set down under the drums, however low it's held.
  var blocked = held.parts.filter_map(part => overlapping_lifts(part, drum_row))
  for edit span in blocked { span.low = -F64.infinity() }
  for body in bodies {
    for other in body.parts {
      blocked.append(held.parts.filter_map(part => overlapping_lifts(part, other)))
    }
  }

  blocked.sort_with((a, b) => a.low < b.low)
  var lift = -F64.infinity()
  for span in blocked {
    if span.low < max(lift, 0.0) { lift = max(lift, span.high) }
  }

  held.move_by(point(0.0, lift))
  held
}

// Lowers each piece from high above, upright, with its center at the given x.
pub fn stacked(pieces: [(Furniture, F64)]) -> List<Body> {
  var bodies = List<Body>()
  for (kind, x) in pieces { bodies.push(set_down(Body(kind, point(x, 50.0)), bodies)) }
  bodies
}

// The distances by which lifting `part` would make it overlap `other`. Both are convex, so the
// limits are always found at a corner.
fn overlapping_lifts(part: Polygon, other: Polygon) -> Span? {
  var lifts: Span? = none
  for corner in part.corners + other.corners {
    own = cross_section(part, corner.x) else continue
    theirs = cross_section(other, corner.x) else continue
    lifts = widened(lifts, theirs.low - own.high, theirs.high - own.low)
  }

  lifts
}

// Where the vertical line at `x` passes through the polygon.
fn cross_section(polygon: Polygon, x: F64) -> Span? {
  var section: Span? = none
  for index in 0..polygon.corners.size {
    edge = polygon.edge(index)
    if edge.from.x == edge.to.x { continue }
    share = (x - edge.from.x) / (edge.to.x - edge.from.x)
    y = edge.from.mix(edge.to, share).y
    if 0.0 <= share <= 1.0 { section = widened(section, y, y) }
  }

  section
}

fn widened(span: Span?, low: F64, high: F64) -> Span {
  known = span else return Span { low, high }
  Span { low: min(known.low, low), high: max(known.high, high) }
}
