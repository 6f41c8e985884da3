// Which pieces go to lost property, and when they come back.
import ./deliveries { Deliveries, Forecast, Piece }
import ./fates { Fate, Scene, numbers, scene_on, scenes_of }
import ./helpers { opening_night, place_on, play_to, trunk_first, turns_in_hand }
import ./show { Show }

test "the three pieces that were lost first come back, and are withdrawn again" {
  var show = opening_night()
  _ = play_to(edit show, 46.0)
  expect show.deliveries.forecast(46)
    == Forecast { count: 47, piece: Piece { number: 1, kind: :dining_table } }
  _ = play_to(edit show, 49.0)
  expect show.deliveries.waiting.map(it => it.deadline) == [53 * 240, 55 * 240]
  expect turns_in_hand(edit show, 60)
    == [(:dining_table, 50.0, 53.0), (:piano, 54.0, 55.0), (:wardrobe, 56.0, 59.0)]
  expect numbers(show.deliveries.lost_property) == [4, 5, 6, 7, 8, 9, 10, 11, 12, 1, 2, 3]
  expect show.deliveries.forecast(53) is none
}

test "a piece in the pit comes back once, and a turn with nothing lost is gone" {
  var fates = List.filled(13, Fate {})
  (chair, ladder) = (6, 8)
  fates[chair].falls = 50
  fates[ladder] = Fate { falls: 100, held_again: 99 }
  scenes = scenes_of(fates)
  expect scene_on(scenes, 24).lost.is_empty() and scene_on(scenes, 25).lost == [chair]
  expect scene_on(scenes, 47) == Scene { in_hand: chair, waiting: [chair], lost: [] }
  expect scene_on(scenes, 49) == Scene { in_hand: none, waiting: [], lost: [] }
  expect scene_on(scenes, 52) == Scene { in_hand: none, waiting: [], lost: [ladder] }
  expect scene_on(scenes, 53) == Scene { in_hand: ladder, waiting: [ladder], lost: [] }
  expect scenes[116].in_hand == ladder
  expect scene_on(scenes, 59) == Scene { in_hand: none, waiting: [], lost: [ladder] }
}

test "a piece that's withdrawn on 49 arrives again on 49" {
  var fates = List.filled(13, Fate {})
  fates[12] = Fate { held: 99, held_again: 99 }
  scenes = scenes_of(fates)
  expect scene_on(scenes, 47) == Scene { in_hand: 12, waiting: [12], lost: [] }
  expect scene_on(scenes, 49) == Scene { in_hand: none, waiting: [12], lost: [] }
  expect scenes[98..109].map(it => it.in_hand) == [none] + List.filled(10, some(12))
  expect scene_on(scenes, 55) == Scene { in_hand: none, waiting: [], lost: [12] }
}

test "pieces that are lost at the same moment join in the order of the original delivery" {
  // The table is withdrawn and comes back, so it's set down after the lamp.
  var deliveries = Deliveries.one_by_one(trunk_first), bodies = 0
  for count in 0..55 {
    _ = deliveries.advance(count * 240, List.filled(bodies, false))
    if deliveries.in_hand(count * 240) is some(it) and not (1 <= count < 13 or count >= 49) {
      expect it.piece.number != 2
      deliveries.set_down(count * 240, bodies)
      bodies += 1
    }
  }

  expect deliveries.on_stage.last()?.piece.number == 1 and deliveries.lost_property.is_empty()
  expect deliveries.advance(55 * 240, List.filled(bodies, true)) == :withdrawal
  expect numbers(deliveries.lost_property) == List.filled_by(13, number => number)
}

test "in a rehearsal, nothing comes back from the pit" {
  var show = Show.with_order([:dining_table], :rehearsal)
  place_on(edit show, 0.0, 2.5)
  expect play_to(edit show, 46.0).has(:crash)
  expect turns_in_hand(edit show, 59).is_empty() and show.in_hand() is none
}
