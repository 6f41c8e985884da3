// Finds the spots where pieces touch each other or the drums, or are about to.
import ./body { Body }
import ./drums { Drum, drum_width }
import ./geometry { Edge, Point, Polygon, rectangle }

// Surfaces this close get a contact, so that they can be stopped before they overlap.
const lookahead = 0.03

// Surfaces this close are touching.
pub const touching_gap = 0.002

// A struck drumhead reaches this far, so a tower that's rocking a little is still on its drums.
const drumhead_reach = 0.02

// The very ends of an edge don't count. Otherwise a piece would catch on the seam between two
// surfaces that are level, such as neighboring drumheads.
const seam = 0.003

pub const drum_depth = 0.62

const drum_shells: List<Polygon> = Drum.all.map(drum => shell_of(drum))

// A piece is named by its index in the list of bodies.
pub type Surface = drum(Drum) | piece(Int)

pub data Contact {
  piece: Int,
  against: Surface,
  at: Point,
  // This points out of the surface, toward the piece.
  normal: Point,
  // This is negative if they overlap.
  gap: F64,
  // The impulses on the piece in the latest tick, along the normal and across it.
  push: F64 = 0.0,
  friction: F64 = 0.0,
}

pub fn Contact.unloaded(self) -> Contact { Contact { ..self, push: 0.0, friction: 0.0 } }

// A contact between two pieces, as the other one feels it.
pub fn Contact.reversed(self) -> Contact? {
  :piece(other) = @against else return none
  Contact { ..self, piece: other, against: :piece(@piece), normal: -@normal }
}

fn shell_of(drum: Drum) -> Polygon {
  rectangle(drum.middle - drum_width / 2.0, -drum_depth, drum.middle + drum_width / 2.0, 0.0)
}

spec fn is_close(contact: Contact, bodies: [Body]) -> Bool {
  body = bodies.get(contact.piece) else return false
  match contact.against {
    :drum(drum) => any part in body.parts {
      part.bounds.is_within(0.03, drum_shells[Int(drum)].bounds)
    }
    :piece(index) => bodies.get(index) is some(other) and body.bounds.is_within(0.03, other.bounds)
  }
}

pub fn find_contacts(bodies: [Body]) -> List<Contact> {
  // Nothing acts at a distance: a contact joins only things whose bounds are within 3 cm.
  claim every contact in result { is_close(contact, bodies) }

  var found = List<Contact>()
  for index, body in bodies {
    if body.is_in_pit() { continue }
    for drum in Drum.all {
      for part in body.parts {
        add_contacts(edit found, index, part, :drum(drum), drum_shells[Int(drum)])
      }
    }

    for other_index, other in bodies[..index] {
      if other.is_in_pit() or not body.bounds.is_within(lookahead, other.bounds) { continue }
      for part in body.parts {
        for other_part in other.parts {
          add_contacts(edit found, index, part, :piece(other_index), other_part)
        }
      }
    }
  }

  found
}

// The contacts that carry weight down to the drums, and jolts up from them.
pub fn bearing_contacts(bodies: [Body]) -> List<Contact> {
  find_contacts(bodies).filter(contact => contact.gap <= reach_of(contact.against))
}

fn reach_of(surface: Surface) -> F64 {
  if surface is :drum(_) { drumhead_reach } else { touching_gap }
}

// The edge that best separates two polygons is the face on which they meet. The contacts are the
// two ends of the other polygon's nearest edge, cut to the width of that face.
fn add_contacts(
  edit found: List<Contact>,
  piece: Int,
  part: Polygon,
  against: Surface,
  other: Polygon,
) {
  claim found.size >= old found.size and identical(found[..old found.size], old found[..])
  claim every contact in found[old found.size..] {
    contact.piece == piece
      and contact.against == against
      and part.bounds.is_within(lookahead, other.bounds)
  }

  if not part.bounds.is_within(lookahead, other.bounds) { return }
  (own_edge, own_gap) = separating_edge(part, other)
  (other_edge, other_gap) = separating_edge(other, part)
  if max(own_gap, other_gap) > lookahead { return }

  // A near tie always goes the same way, so that contacts don't jump about from tick to tick.
  is_own_face = own_gap > other_gap + 0.0005
  face = if is_own_face { own_edge } else { other_edge }
  outward = face.outward()
  nearest = if is_own_face { edge_facing(other, -outward) } else { edge_facing(part, -outward) }
  overlap = cut_to(nearest, face) else return
  normal = if is_own_face { -outward } else { outward }
  for at in [overlap.from, overlap.to] {
    gap = (at - face.from).dot(outward)
    if gap <= lookahead { found.push(Contact { piece, against, at, normal, gap }) }
  }
}

// The edge of `polygon` that `other` is farthest outside of, and by how much.
fn separating_edge(polygon: Polygon, other: Polygon) -> (Edge, F64) {
  var best = 0, widest = -F64.infinity()
  for index in 0..polygon.corners.size {
    edge = polygon.edge(index)
    outward = edge.outward()
    var gap = F64.infinity()
    for corner in other.corners { gap = min(gap, (corner - edge.from).dot(outward)) }
    if gap > widest { (best, widest) = (index, gap) }
  }

  (polygon.edge(best), widest)
}

fn edge_facing(polygon: Polygon, direction: Point) -> Edge {
  var best = 0, closest = -F64.infinity()
  for index in 0..polygon.corners.size {
    alignment = polygon.edge(index).outward().dot(direction)
    if alignment > closest { (best, closest) = (index, alignment) }
  }

  polygon.edge(best)
}

// The stretch of `edge` that lies opposite `face`. Edges that face each other run in opposite
// directions.
fn cut_to(edge: Edge, face: Edge) -> Edge? {
  along = face.direction()
  start = (edge.from - face.from).dot(along)
  end = (edge.to - face.from).dot(along)
  high = min(start, (face.to - face.from).dot(along) - seam)
  low = max(end, seam)
  if low >= high { return none }
  Edge {
    from: edge.from.mix(edge.to, (start - high) / (start - end)),
    to: edge.from.mix(edge.to, (start - low) / (start - end)),
  }
}
