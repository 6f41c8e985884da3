// Plays an opening night's deliveries from a script of what becomes of each piece.
import ./deliveries { Deliveries, Piece }
import ./helpers { trunk_first }

// What the player does with a piece, and what becomes of it. These are in half counts: how long
// it's held at first and if it comes back, and when it reaches the pit if it's on the stage then.
pub data Fate { held: Int = 1, held_again: Int = 1, falls: Int? = none }

pub fn Fate.held_for(self, is_back: Bool) -> Int {
  if is_back { @held_again } else { @held }
}

// For each half count: the piece in hand, all that have arrived, and lost property.
pub data Scene { in_hand: Int?, waiting: List<Int>, lost: List<Int> }

pub fn numbers(pieces: [Piece]) -> List<Int> { pieces.map(piece => piece.number) }

// Plays the deliveries alone, with no furniture to move. More time is pressed on these half counts.
pub fn scenes_of(fates: [Fate], presses: List<Int> = []) -> List<Scene> {
  var deliveries = Deliveries.one_by_one(trunk_first), scenes = List<Scene>()
  var bodies: List<Int> = [0], in_pit: List<Bool> = [false]
  var returned = List<Int>()
  deliveries.set_down(0, 0)
  for half in 1..=130 {
    tick = half * 120
    for body, placed in bodies {
      if fates[placed].falls == half { in_pit[body] = true }
    }

    _ = deliveries.advance(tick, in_pit)
    if half is 94 | 98 | 106
        and deliveries.waiting.last() is some(arrival)
        and arrival.deadline == tick + 6 * 240 {
      returned.push(arrival.piece.number)
    }

    for _ in 0..presses.count(it => it == half) { deliveries.extend(tick) }
    in_hand = deliveries.in_hand(tick)?.piece.number
    waiting = deliveries.waiting.map(it => it.piece.number)
    scenes.push(Scene { in_hand, waiting, lost: numbers(deliveries.lost_property) })
    number = in_hand else continue
    if tick == deliveries.hand_tick + fates[number].held_for(returned.has(number)) * 120 {
      deliveries.set_down(tick, bodies.size)
      bodies.push(number)
      in_pit.push(false)
    }
  }

  scenes
}

pub fn scene_on(scenes: [Scene], count: Int) -> Scene { scenes[2 * count - 1] }
