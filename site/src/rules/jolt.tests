import ./furniture { Furniture }
import ./helpers { settled }
import ./pile { Pile }
import ./weighing { weigh }

fn struck(pieces: [(Furniture, F64)], count: Int) -> Pile {
  var pile = settled(pieces)
  pile.jolt(Beat { count, loads: weigh(pile.bodies) })
  pile
}

test "a trunk in the middle of a drum jumps straight up, at the speed of the head under its corners" {
  motion = struck([(:trunk, 2.0)], 6).bodies[0].motion

  // That's 2.3 m/s, times 1.4 for three drummers, 120/210 for the load and 0.69 for the bulge.
  expect motion.velocity.y.is_near(1.27 * (1.0 + 0.07 * 0.29), 0.002)
  expect motion.velocity.x.abs() < 1e-6 and motion.spin.abs() < 1e-6
}

test "a table is tipped away from the drum that strikes" {
  expect struck([(:dining_table, 0.0)], 3).bodies[0].motion.spin < -0.1
  expect struck([(:dining_table, 0.0)], 5).bodies[0].motion.spin > 0.1
}

test "a beat leaves a stack on a silent drum exactly as it was" {
  pieces = [(Furniture.chair, -2.0), (Furniture.trunk, -1.0), (Furniture.clock, -1.0)]
  expect struck(pieces, 2).bodies[1..] == settled(pieces).bodies[1..]
  expect struck(pieces, 2).bodies[0].motion.velocity.y > 0.5
}

test "each trunk that's added softens the jolt to the ones beneath it" {
  drum = each(Drum.all)
  count = if each(true, false) { drum.period } else { 60 }
  var previous = F64.infinity()
  for trunks in 1..=4 {
    pile = struck(List.filled(trunks, (Furniture.trunk, drum.middle)), count)
    expect 0.0 < pile.bodies[0].motion.velocity.y < previous
    previous = pile.bodies[0].motion.velocity.y
  }
}

test "a jolt doesn't cross the air to a stack on a silent drum" {
  // Both ladders are 0.52 m wide, and only the second reaches the two-drum.
  gap = each(0.005, 0.015, 0.025)
  pieces = [(Furniture.ladder, -1.22), (Furniture.ladder, -1.74 - gap)]
  expect struck(pieces, 2).bodies[0] == settled(pieces).bodies[0]
  expect struck(pieces, 2).bodies[1].motion.velocity.y > 0.5
}
