import ./contacts { bearing_contacts }
import ./furniture { Furniture }
import ./geometry { point }
import ./helpers { heap, settled }
import ./lowering { set_down }
import ./pile { Pile }
import ./weighing { weigh }

fn struck(pieces: [(Furniture, F64)], count: Int) -> Pile {
  var pile = settled(pieces)
  pile.jolt(Beat { count, loads: weigh(pile.bodies) })
  pile
}

test "a trunk in the middle of a drum jumps straight up, at the speed of the head under its corners" {
  motion = struck([(:trunk, 2.0)], 6).bodies[0].motion

  // That's 2.3 m/s, times 1.4 for three drummers, 120/210 for the load and 0.69 for the bulge.
  expect motion.velocity.y.is_near(1.27 * (1.0 + 0.07 * 0.29), 0.002)
  expect motion.velocity.x.abs() < 1e-6 and motion.spin.abs() < 1e-6
}

test "a table is tipped away from the drum that strikes" {
  expect struck([(:dining_table, 0.0)], 3).bodies[0].motion.spin < -0.1
  expect struck([(:dining_table, 0.0)], 5).bodies[0].motion.spin > 0.1
}

test "a beat leaves a stack on a silent drum exactly as it was" {
  pieces = [(Furniture.chair, -2.0), (Furniture.trunk, -1.0), (Furniture.clock, -1.0)]
  expect struck(pieces, 2).bodies[1..] == settled(pieces).bodies[1..]
  expect struck(pieces, 2).bodies[0].motion.velocity.y > 0.5
}

test "each trunk that's added softens the jolt to the ones beneath it" {
  drum = each(Drum.all)
  count = if each(true, false) { drum.period } else { 60 }
  var previous = F64.infinity()
  for trunks in 1..=4 {
    pile = struck(List.filled(trunks, (Furniture.trunk, drum.middle)), count)
    expect 0.0 < pile.bodies[0].motion.velocity.y < previous
    previous = pile.bodies[0].motion.velocity.y
  }
}

test "a jolt doesn't cross the air to a stack on a silent drum" {
  // Both ladders are 0.52 m wide, and only the second reaches the two-drum.
  gap = each(0.005, 0.015, 0.025)
  pieces = [(Furniture.ladder, -1.22), (Furniture.ladder, -1.74 - gap)]
  expect struck(pieces, 2).bodies[0] == settled(pieces).bodies[0]
  expect struck(pieces, 2).bodies[1].motion.velocity.y > 0.5
}

// One heap, at rest and then at three moments as it lands and rocks after count twelve.
fn moments_of(seed: Int) -> List<Pile> {
  var pile = heap(seed), moments: List<Pile> = [pile]
  pile.jolt(Beat { count: 12, loads: weigh(pile.bodies) })
  for _ in 0..3 {
    for _ in 0..70 { pile.step() }
    moments.push(pile)
  }

  moments
}

// How fast a drumhead rises at `x`, in meters a second. It's a plain model of `Drum.kick` and
// `bulge`, with its own numbers: the bare kick, 20% for each other drummer, the load and the bulge.
fn plain_head_speed(period: Int, count: Int, load: Int, x: F64) -> F64 {
  drummers = [2, 3, 4, 5, 6].count(other => count % other == 0)
  bare = (1.1 + 0.2 * F64(period)) * (0.8 + 0.2 * F64(drummers))
  bare * 120.0 / F64(120 + load) * (1.0 - 1.6 * (x - F64(period - 4)).powi(2))
}

// How much faster than its drumhead the slowest foot is thrown, before the furniture's spring and
// the lift on sixty are added. That's 0 if the jump is just what the muffled kicks call for.
fn excess_speed(bodies: [Body], count: Int) -> F64 {
  (loads, contacts) = (weigh(bodies), bearing_contacts(bodies))
  added = jolts(Beat { count, loads }, bodies, contacts)
  var least: F64? = none
  for contact in contacts {
    :drum(drum) = contact.against else continue
    if count % drum.period != 0 { continue }
    var body = copy bodies[contact.piece]
    body.motion = added[contact.piece] else panic("a piece on a struck drum is jolted")
    body.motion.velocity.y /= 1.0 + 0.07 * body.position.y
    if count == 60 { body.motion.velocity.y -= 2.2 }
    head = plain_head_speed(drum.period, count, loads[Int(drum)], contact.at.x)
    excess = body.velocity_at(contact.at).dot(contact.normal) - head * max(contact.normal.y, 0.0)
    least = min(least else excess, excess)
  }

  least else 0.0
}

// Where pieces are wedged together, the solver's rounds end a few centimeters a second from exact.
const solver_error = 0.05

test "a trunk never lightens a drum, and any heap is thrown only as fast as its muffled drums" {
  set_time_limit(120s)
  for pile in moments_of(each(0..40)) {
    for x in [-1.2, -0.3, 0.6] {
      laden = pile.bodies + [set_down(Body(:trunk, point(x, 30.0)), pile.bodies)]
      (before, after) = (weigh(pile.bodies), weigh(laden))
      expect Drum.all.all(drum => after[Int(drum)] >= before[Int(drum)])

      // Each of the five loads is rounded, both before and after.
      gained = Drum.all.sum(drum => after[Int(drum)] - before[Int(drum)])
      if pile.is_still() { expect (gained - 90).abs() <= 4 }
      for count in [2, 3, 4, 5, 6, 12, 20, 30, 60] {
        expect excess_speed(pile.bodies, count).abs() < solver_error
        expect excess_speed(laden, count).abs() < solver_error
      }
    }
  }
}

test "when a drum strikes alone, a lamp's weight on it softens the jolt to every piece of a heap" {
  set_time_limit(120s)
  for pile in moments_of(each(0..40)) {
    contacts = bearing_contacts(pile.bodies)
    for drum in [Drum.two, :three, :five] {
      var beat = Beat { count: drum.period, loads: weigh(pile.bodies) }
      before = jolts(beat, pile.bodies, contacts)
      beat.loads[Int(drum)] += Furniture.lamp.kilograms
      for index, after in jolts(beat, pile.bodies, contacts) {
        (hard, soft) = (before[index] else Motion {}, after else Motion {})
        expect soft.velocity.length() <= 0.995 * hard.velocity.length() + 1e-9
        expect soft.spin.abs() <= 0.995 * hard.spin.abs() + 1e-9
      }
    }
  }
}

test "a lone drum's jolt to every piece is in exact proportion to its muffled kick" {
  set_time_limit(120s)
  for pile in moments_of(each(0..40)) {
    contacts = bearing_contacts(pile.bodies)
    for count in [2, 3, 5] {
      bare = jolts(Beat { count }, pile.bodies, contacts)
      for load in [1, 2, 90, 510] {
        share = 120.0 / F64(120 + load)
        for index, muffled in jolts(Beat { count, loads: [load; 5] }, pile.bodies, contacts) {
          (hard, soft) = (bare[index] else Motion {}, muffled else Motion {})

          // A kick is rounded to a tenth of a millimeter a second.
          expect (soft.velocity - hard.velocity * share).length()
            <= 1e-4 * hard.velocity.length() + 1e-9
          expect (soft.spin - hard.spin * share).abs() <= 1e-4 * hard.spin.abs() + 1e-9
        }
      }
    }
  }
}

test "a jolt adds to the motion of a heap that's rocking, and moves nothing by itself" {
  for before in moments_of(each(0..8)) {
    beat = Beat { count: 20, loads: weigh(before.bodies) }
    after = before.jolted(beat)
    for index, jolt in jolts(beat, before.bodies, bearing_contacts(before.bodies)) {
      (was, now, added) = (before.bodies[index], after.bodies[index], jolt else Motion {})
      expect now.motion.velocity == was.motion.velocity + added.velocity
      expect now.motion.spin == was.motion.spin + added.spin and now.parts == was.parts
    }
  }
}

test "a drum kicks a piece that's up to 2 cm above it, and just such a piece muffles it" {
  (height, is_reached) = each((0.015, true), (0.025, false))
  var pile = Pile()
  pile.add(Body(:trunk, point(-2.0, 0.29 + height)))
  expect (weigh(pile.bodies)[0] == 90) == is_reached
  expect (pile.jolted(Beat { count: 2 }) != pile) == is_reached
}
