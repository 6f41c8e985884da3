import ./geometry { point }
import ./helpers { heap }

// A trunk is 0.88 m wide and 0.58 m high.
fn trunk_at(x: F64, bottom: F64) -> Body { Body(:trunk, point(x, bottom + 0.29)) }

test "a trunk on one drum touches it at two corners" {
  contacts = find_contacts([trunk_at(1.0, 0.0)])
  expect contacts.map(contact => contact.at.x.to_fixed(2)) == ["0.56", "1.44"]
  expect contacts.all(contact => contact.against == :drum(:five) and contact.normal.y == 1.0)
  expect contacts.all(contact => contact.gap.abs() < 1e-9)
}

test "a trunk across a seam touches both drums" {
  surfaces = find_contacts([trunk_at(-1.5, 0.0)]).map(contact => contact.against)
  expect surfaces == [:drum(:two), :drum(:two), :drum(:three), :drum(:three)]
}

test "a trunk that's sunk a little doesn't catch on the next drum" {
  expect find_contacts([trunk_at(0.05, -0.001)]).all(contact => contact.against == :drum(:four))
}

test "one trunk overhanging another touches it only where they overlap" {
  contacts = find_contacts([trunk_at(0.0, 1.0), trunk_at(0.3, 1.59)])
  expect contacts.map(contact => contact.at.x.to_fixed(2)) == ["-0.14", "0.44"]
  expect contacts.all(contact => contact.piece == 1 and contact.against == :piece(0))
  expect contacts.all(contact => contact.normal.y > 0.99 and contact.gap.is_near(0.01, 1e-9))
}

test "a piece in the air touches nothing" { expect find_contacts([trunk_at(0.0, 0.1)]).is_empty() }

// How far the spot is from the polygon's outline, which is negative if it's inside.
fn clearance(spot: Point, polygon: Polygon) -> F64 {
  var nearest = F64.infinity(), is_inside = true
  for index, from in polygon.corners {
    side = polygon.corners[(index + 1) % polygon.corners.size] - from
    share = ((spot - from).dot(side) / side.dot(side)).clamp(0.0, 1.0)
    nearest = min(nearest, (spot - from - side * share).length())
    if side.cross(spot - from) < 0.0 { is_inside = false }
  }

  if is_inside { -nearest } else { nearest }
}

fn is_on_outline(spot: Point, parts: [Polygon]) -> Bool {
  parts.any(part => clearance(spot, part).abs() < 0.003)
}

test "in a heap, pieces touch only where their outlines meet, and none sinks into another" {
  set_time_limit(120s)
  bodies = heap(each(0..40)).bodies.filter(body => not body.is_in_pit())
  for contact in find_contacts(bodies).filter(contact => contact.gap <= touching_gap) {
    expect is_on_outline(contact.at, bodies[contact.piece].parts)
    expect match contact.against {
      :drum(drum) => is_on_outline(contact.at, [drum_shells[Int(drum)]])
      :piece(other) => is_on_outline(contact.at, bodies[other].parts)
    }
  }

  for index, body in bodies {
    others = (bodies[..index] + bodies[index + 1..]).flat_map(other => other.parts) + drum_shells
    for corner in body.parts.flat_map(part => part.corners) {
      expect others.all(other => clearance(corner, other) > -0.005)
    }
  }
}
