import ./furniture { Furniture }
import ./lowering { stacked }
import ./pile { Pile, ticks_per_second }

// Stacks the pieces all at once, and expects whatever happens next to be over in half a minute.
pub fn settled(pieces: [(Furniture, F64)]) -> Pile {
  var pile = Pile()
  for body in stacked(pieces) { pile.add(body) }
  for _ in 0..30 * ticks_per_second { pile.step() }
  expect pile.is_still()
  pile
}
