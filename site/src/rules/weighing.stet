// Works out how much weight each drum carries, and how high the furniture stands.
import ./body { Body }
import ./contacts { Contact, Surface, bearing_contacts, find_contacts }
import ./drums { Drum, Kilograms }
import ./stacks { spread }

// A contact bears weight if its normal points at least this much upward.
const least_lift = 0.1

// Friction can hold a piece up by a contact whose normal points as far downward as this.
const least_wedged_lift = -0.6

// Even a corner bears weight as if it were this wide.
const corner_width = 0.02

// The stretch over which one surface holds a piece up.
data Support { surface: Surface, left: F64, right: F64 }

fn Support.width(self) -> F64 { max(@right - @left, corner_width) }

// A weight in kilograms, and the vertical line that it presses along.
data Burden { weight: F64, x: F64 }

// The load on each drum. Each piece's weight is followed down by itself, from support to support.
pub fn weigh(bodies: [Body]) -> [Kilograms; 5] {
  supports = supports_of(bodies)
  var loads = [0.0; 5]
  for index, body in bodies {
    burden = Burden { weight: F64(body.kind.kilograms), x: body.position.x }
    bear(edit loads, supports, [index], burden)
  }

  var rounded: [Kilograms; 5] = [0; 5]
  for index, load in loads {
    rounded[index] = load.round().to_int() else panic("a load is always a finite number")
  }

  rounded
}

// A piece is supported by what's under it. If that doesn't lead to a drum, the piece may be wedged,
// and then it's supported by the pieces at its sides.
fn supports_of(bodies: [Body]) -> List<List<Support>> {
  found = bearing_contacts(bodies)
  contacts = found + found.filter_map(contact => contact.reversed())
  var supports = List.filled(bodies.size, List<Support>())
  for contact in contacts {
    if contact.normal.y > least_lift { add_support(edit supports[contact.piece], contact) }
  }

  is_upheld = List.filled_by(bodies.size, index => leads_to_drum(supports, [], :piece(index)))
  for contact in contacts {
    if is_upheld[contact.piece] or contact.against is :drum(_) { continue }
    if contact.normal.y > least_wedged_lift { add_support(edit supports[contact.piece], contact) }
  }

  supports
}

fn add_support(edit supports: List<Support>, contact: Contact) {
  (surface, x) = (contact.against, contact.at.x)
  if supports.find_where(support => support.surface == surface) is some(index) {
    supports[index].left = min(supports[index].left, x)
    supports[index].right = max(supports[index].right, x)
  } else {
    supports.push(Support { surface, left: x, right: x })
  }
}

// Passes `burden` on from the last piece of `path`.
fn bear(edit loads: [F64], supports: [List<Support>], path: [Int], burden: Burden) {
  onward = supports[path[path.size - 1]].filter(it => leads_to_drum(supports, path, it.surface))
  for (surface, share) in shares(onward, burden) {
    match surface {
      :drum(drum) => loads[Int(drum)] += share.weight
      :piece(lower) => bear(edit loads, supports, path + [lower], share)
    }
  }
}

// Pieces can be hooked together so that each is on top of the other. So weight only goes where it
// can reach a drum without coming back to a piece that's on its path.
fn leads_to_drum(supports: [List<Support>], path: [Int], surface: Surface) -> Bool {
  :piece(lower) = surface else return true
  not path.has(lower)
    and supports[lower].any(it => leads_to_drum(supports, path + [lower], it.surface))
}

// A piece presses on its supports as a plank does on a mattress: evenly if the burden is over their
// middle, and otherwise harder toward the burden. An end that would have to pull carries nothing.
fn shares(supports: [Support], burden: Burden) -> List<(Surface, Burden)> {
  if supports.is_empty() { return [] }
  middle = mean(supports, x => x)
  variance = mean(supports, x => (x - middle).powi(2))

  // A piece that's balanced on one corner has no side to press harder on.
  slope = if variance < 1e-12 { 0.0 } else { (burden.x - middle) / variance }
  var pressures = List<(Surface, Burden)>()
  for support in supports {
    left = max(1.0 + slope * (support.left - middle), 0.0)
    right = max(1.0 + slope * (support.right - middle), 0.0)
    if left + right == 0.0 { continue }
    x = (left * support.left + right * support.right) / (left + right)
    pressures.push((support.surface, Burden { weight: (left + right) * support.width(), x }))
  }

  scale = burden.weight / pressures.sum(((_, it)) => it.weight)
  pressures.map(((surface, it)) => (surface, Burden { ..it, weight: it.weight * scale }))
}

// The mean of `measure` at the ends of the supports, where a wider support counts for more.
fn mean(supports: [Support], measure: fn(F64) -> F64) -> F64 {
  supports.sum(it => it.width() * (measure(it.left) + measure(it.right)) / 2.0)
    / supports.sum(it => it.width())
}

// The height in centimeters of the highest piece that stands on the drums, directly or through
// other pieces.
pub fn standing_height(bodies: [Body]) -> Int {
  contacts = find_contacts(bodies)
  var grounded = List.filled(bodies.size, false), top = 0.0
  for contact in contacts {
    if contact.against is :drum(_) { grounded[contact.piece] = true }
  }

  for index, is_standing in spread(grounded, contacts) {
    if is_standing { top = max(top, bodies[index].bounds.top) }
  }

  (top * 100.0).round().to_int() else panic("a height is always a finite number")
}
