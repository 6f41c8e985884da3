import math { pi }
import random
import ./furniture { Furniture, delivery }
import ./geometry { point }
import ./helpers { energy, settled }
import ./lowering { set_down }

fn pile_of(pieces: [(Furniture, F64, F64)]) -> Pile {
  Pile { bodies: pieces.map(((kind, x, y)) => Body(kind, point(x, y))) }
}

fn run(edit pile: Pile, ticks: Int) {
  for _ in 0..ticks { pile.step() }
}

test "a piece falls 4.9 m in its first second" {
  var pile = pile_of([(:trunk, 0.0, 10.0)])
  run(edit pile, 240)
  expect pile.bodies[0].position.y.is_near(5.1, 0.03)
}

test "a dropped piece lands on the drumheads and comes to rest" {
  var pile = pile_of([(each(Furniture.all), 0.4, 3.0)])
  run(edit pile, 720)
  expect pile.is_still()
  expect pile.bodies[0].bounds.bottom.is_near(0.0, 0.003)
}

test "a stack at rest doesn't move at all while another piece crashes down beside it" {
  var pile = pile_of([(:trunk, -1.0, 0.29), (:ladder, -1.0, 1.58)])
  run(edit pile, 240)
  before = copy pile.bodies
  pile.add(Body(:piano, point(1.0, 4.0), angle: 0.3))
  run(edit pile, 480)
  expect pile.bodies[..2] == before
}

test "a piece that falls on a stack at rest knocks it over" {
  var pile = pile_of([(:ladder, 0.0, 1.0), (:dresser, 0.0, 2.4)])
  run(edit pile, 240)
  expect pile.is_still()
  pile.add(Body(:piano, point(0.9, 5.0)))
  run(edit pile, 1440)
  expect pile.bodies[1].position.y < 2.0
}

test "a piece stays up only if its center is over its support" {
  (overhang, stays_up) = each((0.42, true), (0.46, false))
  var pile = pile_of([(:trunk, 0.0, 0.29), (:dresser, overhang, 0.98)])
  run(edit pile, 720)
  expect pile.bodies[1].position.y.is_near(0.98, 0.005) == stays_up
}

test "a ladder holds up a piano that's eight times its weight" {
  var pile = pile_of([(:ladder, 0.0, 1.0), (:piano, 0.1, 2.575)])
  run(edit pile, 240)
  expect pile.is_still()
  expect (pile.bodies[1].position - point(0.1, 2.575)).length() < 0.003
}

test "a piece that misses the drums ends up in the pit" {
  var pile = pile_of([(:chair, 4.0, 1.0)])
  run(edit pile, 480)
  expect pile.bodies[0].is_in_pit() and pile.is_still()
}

test "a column of six ladders comes to rest without swaying" {
  var pile = Pile()
  for level in 0..6 {
    pile.add(Body(:ladder, point(0.01 * F64(level % 2), 1.0 + 2.0 * F64(level))))
  }

  run(edit pile, 480)
  expect pile.is_still() and pile.bodies[5].position.x.is_near(0.01, 0.001)
}

test "a slender tower that's set rocking comes to rest" {
  tower = [Furniture.stepladder, :ladder, :ladder, :piano, :chair, :wardrobe]
  expect settled(tower.map(kind => (kind, 0.0))).is_still()
}

test "a piece in the air is pulled down and slowed by drag, and nothing else pushes or turns it" {
  (drift, spin) = (each(-1.0, 0.0, 1.0), each(-2.0, 0.0, 2.0))
  var pile = pile_of([(each(Furniture.all), 0.0, 10.0)])
  pile.bodies[0].motion = Motion { velocity: point(drift, 3.0), spin }
  run(edit pile, 240)
  motion = pile.bodies[0].motion
  expect motion.velocity.y.is_near(3.0 - 9.8, 1e-9)
  expect motion.velocity.x.is_near(0.6062 * drift, 1e-4)
    and motion.spin.is_near(0.6062 * spin, 1e-4)
}

fn width_of(body: Body) -> F64 { body.bounds.right - body.bounds.left }

// An upturned table in the air, with a lamp that's being twisted between its legs. The lamp is
// turned on from `angle` until it's too wide by just `squeeze`, and the higher of its jammed
// corners is `depth` below the tips of the legs.
fn jam(angle: F64, squeeze: F64, depth: F64, spin: F64) -> Pile {
  (between_legs, tips) = (1.28, 5.0)
  var upturned = Body(:dining_table, point(0.0, 0.0), angle: pi)
  upturned.move_by(point(0.0, tips - upturned.bounds.top))
  var lamp = Body(:lamp, point(0.0, 0.0), angle: angle)
  was_too_wide = width_of(lamp) > between_legs + squeeze
  while (width_of(lamp) > between_legs + squeeze) == was_too_wide {
    lamp.move_by(point(0.0, 0.0), turn: 0.0005)
  }

  var corners = lamp.parts.flat_map(part => part.corners)
  corners.sort_with((a, b) => a.x < b.x)
  (left, right) = (corners[0], corners[corners.size - 1])
  lamp.move_by(point(-(left.x + right.x) / 2.0, tips - depth - max(left.y, right.y)))
  lamp.motion.spin = spin
  Pile { bodies: [upturned, lamp] }
}

test "a lamp that's jammed near the tip of a table's leg doesn't shoot out" {
  var pile = jam(1.0, 0.001, 0.008, 2.0)
  run(edit pile, 60)

  // A quarter of a second's fall gives 2.45 m/s.
  for body in pile.bodies { expect body.motion.velocity.length() < 3.0 }
}

test "furniture that's jammed together never has more energy than it began with" {
  set_time_limit(120s)

  // These angles lead to the eight ways in which the lamp just spans the legs.
  angle = each(1.0, 1.3, 1.6, 1.9, 4.1, 4.4, 4.7, 5.0)
  depth = each(0.005, 0.008, 0.012, 0.02, 0.1)
  var pile = jam(angle, each(0.0, 0.002), depth, each(-4.0, -1.0, 1.0, 4.0))
  given = energy(pile)
  for _ in 0..120 {
    pile.step()
    expect energy(pile) <= given
  }
}

// Returns the pile once it's at rest, or none if a piece shifts by 15 cm first.
fn unless_it_topples(take pile: Pile) -> Pile? {
  starts = pile.bodies.map(body => body.position)
  for _ in 0..60 * 240 {
    pile.step()
    for index, body in pile.bodies {
      if (body.position - starts[index]).length() >= 0.15 { return none }
    }

    if pile.is_still() { break }
  }

  expect pile.is_still()
  pile
}

test "a tall tower that doesn't topple comes to rest after every piece" {
  set_time_limit(120s)
  seed = each(125..150)
  var generator = random.new(seed), tower = Pile()
  middle = (generator.float() - 0.5) * 3.0
  for kind in delivery(seed) {
    // A careful builder gets four tries with each piece.
    for _ in 0..4 {
      at = point(middle + generator.normal() * 0.05, 40.0)
      var taller = copy tower
      taller.add(set_down(Body(kind, at, angle: F64(generator.below(4)) * pi / 2.0), tower.bodies))
      tower = unless_it_topples(taller) else continue
      break
    }
  }

  expect tower.bodies.size >= 5
}
