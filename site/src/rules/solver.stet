// Works out the impulses that keep touching pieces from passing through each other. It corrects
// one contact at a time, round after round, which is known as the method of sequential impulses.
import ./body { Body, Motion }
import ./contacts { Contact }
import ./geometry { Point, point }

// The default is a drum, which no impulse moves.
data Mass {
  center: Point = point(0.0, 0.0),
  motion: Motion = Motion {},
  inverse: F64 = 0.0,
  inverse_inertia: F64 = 0.0,
}

// One direction in which a contact can push two masses. A lever is the torque of a unit impulse.
data Axis {
  first: Int,
  second: Int,
  direction: Point,
  first_lever: F64,
  second_lever: F64,
  // This is the impulse that changes their relative speed by 1 m/s.
  resistance: F64,
}

// Changes `motions` so that each contact parts at `least_speed` or more, and records the impulses
// in `contacts`. It starts from the impulses that they already have. `grip` is the coefficient of
// friction.
pub fn solve(
  bodies: [Body],
  edit motions: [Motion],
  edit contacts: [Contact],
  least_speed: fn(Contact) -> F64,
  rounds: Int = 30,
  grip: F64 = 0.7,
) {
  var masses = List.filled_by(bodies.size, index => mass_of(bodies[index], motions[index]))
  masses.push(Mass {})
  speeds = contacts.map(least_speed)
  normals = contacts.map(contact => Axis(masses, contact, contact.normal))
  tangents = contacts.map(contact => Axis(masses, contact, contact.normal.perpendicular()))
  seesaws = seesaws_of(masses, normals)
  for index, contact in contacts {
    normals[index].apply(edit masses, contact.push)
    tangents[index].apply(edit masses, contact.friction)
  }

  for _ in 0..rounds {
    for index, edit contact in contacts {
      contact.push =
        normals[index].correct(edit masses, speeds[index], contact.push, 0.0, F64.infinity())
      limit = grip * contact.push
      contact.friction = tangents[index].correct(edit masses, 0.0, contact.friction, -limit, limit)
    }

    for (index, seesaw) in seesaws {
      shifted = seesaw.correct(
        edit masses,
        speeds[index] - speeds[index - 1],
        0.0,
        -contacts[index].push,
        contacts[index - 1].push,
      )
      contacts[index].push += shifted
      contacts[index - 1].push -= shifted
    }
  }

  for index, edit motion in motions { motion = masses[index].motion }
}

fn mass_of(body: Body, motion: Motion) -> Mass {
  Mass {
    center: body.position,
    motion,
    inverse: 1.0 / F64(body.kind.kilograms),
    inverse_inertia: 1.0 / body.inertia,
  }
}

// The last of `masses` stands for every drum.
fn Axis.new(masses: [Mass], contact: Contact, direction: Point) -> Axis {
  first = contact.piece
  second = if contact.against is :piece(index) { index } else { masses.size - 1 }
  first_lever = (contact.at - masses[first].center).cross(direction)
  second_lever = (contact.at - masses[second].center).cross(direction)
  resistance = 1.0 / (masses[first].give(first_lever) + masses[second].give(second_lever))
  Axis { first, second, direction, first_lever, second_lever, resistance }
}

// A seesaw moves impulse to a contact from the one before it, where both join the same two masses.
// Without them a tall, narrow piece takes hundreds of rounds to find its balance, and it sways.
fn seesaws_of(masses: [Mass], normals: [Axis]) -> List<(Int, Axis)> {
  var seesaws = List<(Int, Axis)>()
  for index in 1..normals.size {
    (from, to) = (normals[index - 1], normals[index])
    if from.first != to.first or from.second != to.second { continue }
    if from.direction.dot(to.direction) < 1.0 - 1e-12 { continue }
    lever = to.first_lever - from.first_lever
    if lever.abs() < 0.001 { continue }
    give = (masses[to.first].inverse_inertia + masses[to.second].inverse_inertia) * lever * lever
    seesaw = Axis {
      ..to,
      direction: point(0.0, 0.0),
      first_lever: lever,
      second_lever: lever,
      resistance: 1.0 / give,
    }

    seesaws.push((index, seesaw))
  }

  seesaws
}

// Adjusts `impulse` toward the one that gives `speed`, within the limits, and returns it.
fn Axis.correct(self, edit masses: [Mass], speed: F64, impulse: F64, low: F64, high: F64) -> F64 {
  parting = masses[@first].speed_along(@direction, @first_lever)
    - masses[@second].speed_along(@direction, @second_lever)
  corrected = min(max(impulse + (speed - parting) * @resistance, low), high)
  @apply(edit masses, corrected - impulse)
  corrected
}

fn Axis.apply(self, edit masses: [Mass], impulse: F64) {
  masses[@first].push(@direction, @first_lever, impulse)
  masses[@second].push(@direction, @second_lever, -impulse)
}

fn Mass.give(self, lever: F64) -> F64 { @inverse + @inverse_inertia * lever * lever }

fn Mass.speed_along(self, direction: Point, lever: F64) -> F64 {
  @motion.velocity.dot(direction) + @motion.spin * lever
}

fn Mass.push(edit self, direction: Point, lever: F64, impulse: F64) {
  @motion.velocity.x += direction.x * impulse * @inverse
  @motion.velocity.y += direction.y * impulse * @inverse
  @motion.spin += lever * impulse * @inverse_inertia
}
