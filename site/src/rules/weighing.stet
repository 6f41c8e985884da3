// Works out how much weight each drum carries, and how high the furniture stands.
import ./body { Body }
import ./contacts { Contact, Surface, bearing_contacts, find_contacts }
import ./drums { Drum, Kilograms }
import ./stacks { spread }

// A contact bears weight if its normal points at least this much upward.
const least_lift = 0.1

// The stretch over which one surface holds a piece up.
data Support { surface: Surface, left: F64, right: F64 }

fn Support.middle(self) -> F64 { (@left + @right) / 2.0 }

// The load on each drum. Every piece's weight runs down its own plumb line. At each level it's
// shared between the nearest supports on either side of that line, as a lever would share it.
pub fn weigh(bodies: [Body]) -> [Kilograms; 5] {
  supports = supports_of(bodies)
  var loads = [0.0; 5]
  for index, body in bodies {
    bear(edit loads, supports, [index], body.position.x, F64(body.kind.kilograms))
  }

  var rounded: [Kilograms; 5] = [0; 5]
  for index, load in loads { rounded[index] = load.round().to_int_clamped(0, 1000) }
  rounded
}

fn supports_of(bodies: [Body]) -> List<List<Support>> {
  var supports = List.filled(bodies.size, List<Support>())
  for contact in bearing_contacts(bodies) {
    if contact.normal.y > least_lift {
      add_support(edit supports[contact.piece], contact.against, contact.at.x)
    } else if contact.normal.y < -least_lift and contact.against is :piece(upper) {
      add_support(edit supports[upper], :piece(contact.piece), contact.at.x)
    }
  }

  supports
}

fn add_support(edit supports: List<Support>, surface: Surface, x: F64) {
  if supports.find_where(support => support.surface == surface) is some(index) {
    supports[index].left = min(supports[index].left, x)
    supports[index].right = max(supports[index].right, x)
  } else {
    supports.push(Support { surface, left: x, right: x })
  }
}

// Passes `weight` on from the last piece of `path`.
fn bear(edit loads: [F64], supports: [List<Support>], path: [Int], x: F64, weight: F64) {
  onward = supports[path[path.size - 1]].filter(it => leads_to_drum(supports, path, it.surface))
  for (surface, share) in shares(onward, x) {
    match surface {
      :drum(drum) => loads[Int(drum)] += weight * share
      :piece(lower) => bear(edit loads, supports, path + [lower], x, weight * share)
    }
  }
}

// Pieces can be hooked together so that each is on top of the other. So weight only goes where it
// can reach a drum without coming back to a piece that's on its path.
fn leads_to_drum(supports: [List<Support>], path: [Int], surface: Surface) -> Bool {
  :piece(lower) = surface else return true
  not path.has(lower)
    and supports[lower].any(it => leads_to_drum(supports, path + [lower], it.surface))
}

fn shares(supports: [Support], x: F64) -> List<(Surface, F64)> {
  var in_order: List<Support> = supports
  in_order.sort_with((a, b) => a.middle() < b.middle())
  match (in_order.last_where(it => it.middle() <= x), in_order.first_where(it => it.middle() > x)) {
    (some(left), some(right)) if left.surface != right.surface => {
      right_share = (x - left.middle()) / (right.middle() - left.middle())
      [(left.surface, 1.0 - right_share), (right.surface, right_share)]
    }
    (some(only), _) | (_, some(only)) => [(only.surface, 1.0)]
    (none, none) => []
  }
}

// The height in centimeters of the highest piece that stands on the drums, directly or through
// other pieces.
pub fn standing_height(bodies: [Body]) -> Int {
  contacts = find_contacts(bodies)
  var grounded = List.filled(bodies.size, false), top = 0.0
  for contact in contacts {
    if contact.against is :drum(_) { grounded[contact.piece] = true }
  }

  for index, is_standing in spread(grounded, contacts) {
    if is_standing { top = max(top, bodies[index].bounds.top) }
  }

  (top * 100.0).round().to_int() else panic("a height is always a finite number")
}
