import math { pi }
import ./furniture { Furniture }
import ./geometry { point }
import ./helpers { settled }
import ./lowering { set_down, stacked }
import ./pile { Pile }
import ./ticks { ticks_per_second }

test "a trunk weighs on the drum that it's on, or on both if it's across a seam" {
  expect weigh([]) == [0, 0, 0, 0, 0]
  expect weigh(stacked([(:trunk, -2.0)])) == [90, 0, 0, 0, 0]
  expect weigh(stacked([(:trunk, 1.5)])) == [0, 0, 0, 45, 45]
}

test "a dresser with a quarter of its base on a drum puts a quarter of its weight there" {
  expect weigh(stacked([(:dresser, 0.78)])) == [0, 0, 9, 27, 0]
}

test "a table bridges a drum, and its nearer leg takes more of what's on it" {
  expect weigh(stacked([(:dining_table, 0.0)])) == [0, 14, 0, 14, 0]
  expect weigh(stacked([(:dining_table, 0.0), (:dresser, 0.32)])) == [0, 24, 0, 40, 0]
}

test "a piece in the air has no weight on the drums, and isn't standing" {
  bodies = stacked([(:trunk, 0.0), (:ladder, 0.0)]) + [Body(:piano, point(0.0, 6.0))]
  expect weigh(bodies) == [0, 0, 104, 0, 0]
  expect standing_height(bodies) == 258
  expect standing_height([]) == 0
}

test "once the furniture is at rest, the drums carry all its weight" (
  pieces: [(Furniture, i8); 6],
) {
  pile = settled(pieces.map(((kind, x)) => (kind, F64(x) / 90.0)))
  total = pile.bodies.filter(body => not body.is_in_pit()).sum(body => body.kind.kilograms)

  // Each of the five loads is rounded by up to half a kilogram.
  expect (weigh(pile.bodies).sum(load => Int(load)) - total).abs() <= 2
}

test "weight doesn't cross the air to a stack that's just beneath an overhang" {
  // A clock on its side is 2 cm lower than the trunk, so the dresser and the lamp hang over it.
  var bodies: List<Body> = [set_down(Body(:clock, point(1.45, 5.0), angle: pi / 2.0), [])]
  for (kind, x) in [(Furniture.trunk, 0.0), (Furniture.dresser, 0.3), (Furniture.lamp, 0.7)] {
    bodies.push(set_down(Body(kind, point(x, 5.0)), bodies))
  }

  expect weigh(bodies)[Int(Drum.four)] == 90 + 36 + 6
}

test "a bridge weighs on the drums under its legs, and hardly on one that its trunks just reach" {
  // Each trunk has 4 cm of its 88 on the four-drum.
  loads = weigh(stacked([(:trunk, -0.9), (:trunk, 0.9), (:dining_table, 0.0), (:piano, 0.0)]))
  expect loads[Int(Drum.four)] < 30
  expect loads[Int(Drum.three)] > 144 and loads[Int(Drum.five)] > 144
}

test "a piano weighs on all three of the drums that it lies across" {
  expect weigh(stacked([(:piano, 0.0)])) == [0, 17, 77, 17, 0]
}

test "a wardrobe that's up on one corner weighs on the drum under that corner" {
  // The corner is 27 cm short of the five-drum, whose rim is a centimeter below the wardrobe.
  tilted = set_down(Body(:wardrobe, point(0.67, 5.0), angle: 0.04), [])
  expect weigh([tilted])[Int(Drum.four)] > 40
}

test "a box weighs on each drum by the share of its base that's on it" {
  kind = each(Furniture.trunk, :ladder, :piano, :wardrobe, :dresser)
  angle = each(0.0, pi / 2.0)
  for centimeters in -150..=150 {
    box = set_down(Body(kind, point(F64(centimeters) / 100.0, 5.0), angle: angle), [])
    (left, right, loads) = (box.bounds.left, box.bounds.right, weigh([box]))
    for drum in Drum.all {
      on_drum = max(min(right, drum.middle + 0.5) - max(left, drum.middle - 0.5), 0.0)

      // The narrowest overlap counts as 2 cm, which is 3 kg of a trunk on its end.
      expect F64(loads[Int(drum)]).is_near(F64(kind.kilograms) * on_drum / (right - left), 3.0)
    }
  }
}

test "moving a whole bridge by a centimeter moves little of its weight from drum to drum" (
  cargo: [(Furniture, i8); 3],
) {
  bridge = [(Furniture.trunk, -0.9), (Furniture.trunk, 0.9), (Furniture.dining_table, 0.0)]
  var bodies = stacked(bridge + cargo.map(((kind, x)) => (kind, F64(x) / 200.0)))
  total = bodies.sum(body => body.kind.kilograms)
  var before = weigh(bodies)
  for _ in 0..100 {
    for edit body in bodies { body.move_by(point(0.01, 0.0)) }
    after = weigh(bodies)
    for index, load in after { expect (load - before[index]).abs() < total / 10 }
    before = after
  }
}

// A tilted piece that just fits between two pianos, left to stick there or slip to the drums.
fn wedged(kind: Furniture, angle: F64) -> List<Body> {
  var pile = Pile()
  wedge = Body(kind, point(0.0, 0.9), angle: angle)
  for x in [wedge.bounds.left - 0.575, wedge.bounds.right + 0.575] {
    pile.add(set_down(Body(:piano, point(x, 5.0), angle: pi / 2.0), []))
  }

  pile.add(if wedge.bounds.bottom > 0.0 { wedge } else { set_down(wedge, []) })
  for _ in 0..30 * ticks_per_second { pile.step() }
  expect pile.is_still()
  pile.bodies
}

test "a chair that's wedged between two pianos weighs on their drums" {
  bodies = wedged(:chair, 1.2)
  expect bodies[2].bounds.bottom > 0.1
  expect (weigh(bodies).sum(load => Int(load)) - 230).abs() <= 2
}

test "the drums carry a piece's whole weight, whether it sticks, leans or slips between others" {
  kind = each(Furniture.all)
  bodies = wedged(kind, F64(each(1..32)) / 10.0)
  expect (weigh(bodies).sum(load => Int(load)) - 220 - kind.kilograms).abs() <= 2
}
