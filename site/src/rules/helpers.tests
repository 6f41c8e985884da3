import math { pi }
import random
import ./body { Body, Motion }
import ./furniture { Furniture, delivery }
import ./geometry { point }
import ./lowering { set_down, stacked }
import ./pile { Pile }
import ./show { Cue, Hold, Phase, Show }
import ./ticks { ticks_per_second }

// Stacks the pieces all at once, and expects whatever happens next to be over in half a minute.
pub fn settled(pieces: [(Furniture, F64)]) -> Pile {
  var pile = Pile()
  for body in stacked(pieces) { pile.add(body) }
  for _ in 0..30 * ticks_per_second { pile.step() }
  expect pile.is_still()
  pile
}

// Two to seven pieces that were set down carelessly, a second apart, and left to come to rest. Most
// heaps span several drums, and many have pieces that lean.
pub fn heap(seed: Int) -> Pile {
  var generator = random.new(seed), pile = Pile()
  sloppiness = generator.float()
  for kind in delivery(seed)[generator.below(6)..][..2 + generator.below(6)] {
    at = point((generator.normal() * sloppiness).clamp(-2.5, 2.5), 30.0)
    pile.add(set_down(Body(kind, at, angle: F64(generator.below(4)) * pi / 2.0), pile.bodies))
    for _ in 0..ticks_per_second { pile.step() }
  }

  for _ in 0..30 * ticks_per_second { pile.step() }
  expect pile.is_still()
  pile
}

// In joules.
pub fn energy(pile: Pile) -> F64 {
  pile.bodies.sum(body => {
    Motion { velocity, spin } = body.motion
    per_kilogram = 9.8 * body.position.y + velocity.dot(velocity) / 2.0
    F64(body.kind.kilograms) * per_kilogram + body.inertia * spin * spin / 2.0
  })
}

// A whole delivery, in an order that a show could have.
pub const trunk_first: List<Furniture> = [
  :trunk, :dining_table, :piano, :wardrobe, :dresser, :bed, :chair, :trunk, :ladder, :stepladder,
  :clock, :chair, :lamp,
]

// Plays on and returns the cues, but stops early if the show isn't running.
pub fn play_to_tick(edit show: Show, tick: Int) -> List<Cue> {
  play_while(edit show, it => it.ticks < tick)
}

// The count may have a fraction.
pub fn play_to(edit show: Show, count: F64) -> List<Cue> {
  play_to_tick(edit show, (count * 240.0).round().to_int_clamped())
}

pub fn play_to_phase(edit show: Show, phase: Phase) -> List<Cue> {
  cues = play_while(edit show, it => it.phase() != phase)
  expect show.phase() == phase
  cues
}

fn play_while(edit show: Show, goes_on: fn(Show) -> Bool) -> List<Cue> {
  var cues = List<Cue>()
  while goes_on(show) and show.phase() is not :ready | :over { cues.append(show.tick()) }
  cues
}

// Holds the piece high above any tower.
pub fn above(x: F64, turns: Int = 0) -> Hold { Hold { at: point(x, 30.0), turns } }

// Plays on to this count, and sets down the piece that has to be in hand by then.
pub fn place_on(edit show: Show, count: F64, x: F64, turns: Int = 0) {
  _ = play_to(edit show, count)
  expect show.in_hand() is not none
  show.place(above(x, turns: turns))
}

// The trunk is down in the middle, and the count has just started.
pub fn opening_night() -> Show {
  var show = Show.with_order(trunk_first, :opening_night)
  place_on(edit show, 0.0, 0.0)
  show
}

// Plays on without touching anything, and lists each piece that's in hand, from when and to when.
pub fn turns_in_hand(edit show: Show, until: Int) -> List<(Furniture, F64, F64)> {
  var turns = List<(Furniture, F64, F64)>(), since = show.time()
  while show.count() < until {
    held = show.in_hand()
    cues = show.tick()
    expect cues.has(:hand(:handover)) == (held is none and show.in_hand() is not none)
    expect cues.has(:hand(:withdrawal)) == (held is not none and show.in_hand() is none)
    if held is none { since = show.time() }
    if held is some(kind) and show.in_hand() != kind { turns.push((kind, since, show.time())) }
  }

  turns
}
