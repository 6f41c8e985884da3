import ./body { Body }
import ./furniture { Furniture }
import ./geometry { point }
import ./lowering { set_down }
import ./pile { Pile, ticks_per_second }

// Lowers each piece from high above, upright, with its center at the given x.
pub fn stacked(pieces: [(Furniture, F64)]) -> List<Body> {
  var bodies = List<Body>()
  for (kind, x) in pieces { bodies.push(set_down(Body(kind, point(x, 50.0)), bodies)) }
  bodies
}

// Stacks the pieces all at once, and expects whatever happens next to be over in half a minute.
pub fn settled(pieces: [(Furniture, F64)]) -> Pile {
  var pile = Pile()
  for body in stacked(pieces) { pile.add(body) }
  for _ in 0..30 * ticks_per_second { pile.step() }
  expect pile.is_still()
  pile
}
