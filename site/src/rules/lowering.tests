import math { pi }
import ./contacts { find_contacts }
import ./geometry { rectangle }

fn landing_height(kind: Furniture, x: F64, y: F64) -> F64 {
  dining_table = set_down(Body(:dining_table, point(0.0, 5.0)), [])
  set_down(Body(kind, point(x, y)), [dining_table]).bounds.bottom.round_to(6)
}

test "a trunk lands on the table, beside it or under it, by where it's held" {
  expect landing_height(:trunk, 0.0, 3.0) == 0.85
  expect landing_height(:trunk, 1.4, 3.0) == 0.0
  expect landing_height(:trunk, 0.0, 0.35) == 0.0
}

test "a piece that's held inside something rides up until it fits" {
  expect landing_height(:trunk, 0.0, -2.0) == 0.0
  expect landing_height(:trunk, 0.0, 0.7) == 0.85
  expect landing_height(:wardrobe, 0.0, -2.0) == 0.85
}

fn has_corner_on(parts: [Polygon], others: [Polygon]) -> Bool {
  for corner in parts.flat_map(part => part.corners) {
    for part in others {
      for index in 0..part.corners.size {
        edge = part.edge(index)
        by_corner = (corner - edge.from).length() + (edge.to - corner).length()
        if by_corner - (edge.to - edge.from).length() < 1e-9 { return true }
      }
    }
  }

  false
}

test "a piece that's set down touches something, and overlaps nothing" (
  holds: List<(Furniture, i8, u8, u8)>,
) {
  // The pieces are held around the middle of the row, or around one of its ends.
  middle = each(-2.0, 0.0, 2.0)
  var bodies = List<Body>()
  for (kind, x, y, angle) in holds {
    at = point((middle + F64(x) / 100.0).clamp(-2.5, 2.5), F64(y) / 40.0)
    landed = set_down(Body(kind, at, angle: F64(angle) / 40.0), bodies)
    solids = bodies.flat_map(body => body.parts) + [rectangle(-2.5, -0.62, 2.5, 0.0)]
    expect has_corner_on(landed.parts, solids) or has_corner_on(solids, landed.parts)
    bodies.push(landed)
    contacts = find_contacts(bodies).filter(contact => contact.piece == bodies.size - 1)
    expect contacts.all(contact => contact.gap > -0.001)
  }
}

test "an upturned chair goes down onto the last drum, though its back hangs past the end" {
  chair = set_down(Body(:chair, point(2.4, 5.0), angle: pi), [])
  expect chair.bounds.top.is_near(0.52, 1e-6)
}
