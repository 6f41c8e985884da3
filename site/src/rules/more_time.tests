// What a press of More time gives, and when it's refused. ../more_time.tests tries it on the page.
import ./deliveries { Arrival, Piece }
import ./fates { Fate, Scene, scene_on, scenes_of }
import ./furniture { Furniture }
import ./helpers { above, opening_night, place_on, play_to, trunk_first, turns_in_hand }
import ./show { Show }

// Plays on to this count, presses More time, and returns whether that was granted.
fn press_on(edit show: Show, count: F64) -> Bool {
  _ = play_to(edit show, count)
  before = show
  show.extend()
  expect before.can_extend() == (show != before)
  before.can_extend()
}

// Plays on to this count. Each piece is set down half a count after it comes to hand, and they make
// five low stacks that lose nothing.
fn keep_up_until(edit show: Show, count: F64) {
  while show.time() < count {
    _ = show.tick()
    if show.in_hand() is not none and show.ticks == show.deliveries.hand_tick + 120 {
      show.place(above(F64(show.pile.bodies.size % 5 - 2)))
    }
  }
}

fn night_of_trunks() -> Show {
  var show = Show.with_order(List.filled(13, Furniture.trunk), :opening_night)
  place_on(edit show, 0.0, -2.0)
  show
}

test "the piece in hand gains two counts, and the next keeps its deadline" {
  var show = opening_night()
  expect press_on(edit show, 5.0) and show.ticks_left() == 4 * 240
  expect show.deliveries.extensions_left == 2
  expect turns_in_hand(edit show, 13) == [(:dining_table, 5.0, 9.0), (:piano, 10.0, 13.0)]
}

test "two presses can go to one piece" {
  var show = opening_night()
  expect press_on(edit show, 3.0) and press_on(edit show, 3.0)
  expect show.ticks_left() == 8 * 240 and show.deliveries.extensions_left == 1
  place_on(edit show, 9.5, 0.0)
  expect turns_in_hand(edit show, 13) == [(:piano, 10.5, 13.0)]
}

test "a piece is kept past thirty, and the critics keep their counts" {
  var show = night_of_trunks()
  keep_up_until(edit show, 23.0)
  expect press_on(edit show, 28.5)
  place_on(edit show, 30.8, 0.0)
  _ = play_to(edit show, 31.0 - 1.0 / 240.0)
  expect show.critics.marks.size == 2
  _ = show.tick()
  expect show.critics.marks.size == 3
  expect turns_in_hand(edit show, 35) == [(:trunk, 31.8, 35.0)]
}

test "a fourth press isn't granted" {
  var show = night_of_trunks()
  for count in [1.2, 23.2, 31.2] {
    keep_up_until(edit show, count)
    expect press_on(edit show, count)
  }

  keep_up_until(edit show, 37.0)
  expect not press_on(edit show, 38.0) and show.deliveries.extensions_left == 0
  expect turns_in_hand(edit show, 43) == [(:trunk, 38.0, 43.0)]
}

test "the first piece and an empty hand can't have more time" {
  var show = Show.with_order(trunk_first, :opening_night)
  expect not press_on(edit show, 0.0)
  place_on(edit show, 0.0, 0.0)
  place_on(edit show, 2.5, 0.0)
  expect not press_on(edit show, 4.0)
  _ = play_to(edit show, 7.0)
  expect show.ticks_left() == 6 * 240 and show.deliveries.extensions_left == 3
}

test "a rehearsal never grants more time" {
  var show = Show.with_order(trunk_first, :rehearsal)
  place_on(edit show, 0.0, 0.0)
  expect not press_on(edit show, 5.0)
}

test "a piece can have just the time that leaves the next a whole count, arrived or not" {
  (arrival, most) = each(
    (1, 2),
    (7, 1),
    (11, 0),
    (13, 1),
    (17, 0),
    (19, 1),
    (23, 2),
    (29, 0),
    (31, 2),
    (37, 1),
    (41, 0),
  )
  var show = night_of_trunks()
  keep_up_until(edit show, F64(arrival))
  count = F64(arrival) + each(0.0, 6.0 - 1.0 / 240.0)
  for _ in 0..most { expect press_on(edit show, count) }
  expect not press_on(edit show, count)
  end = F64(arrival + 6 + 2 * most)
  expect turns_in_hand(edit show, arrival + 8 + 2 * most)[1..] == [(:trunk, end + 1.0, end + 2.0)]
}

test "a turn of lost property's holds More time back until it has gone by with nothing" {
  var show = night_of_trunks()
  keep_up_until(edit show, 43.0)
  expect press_on(edit show, 43.0)
  for count in [47.0, 49.0] {
    expect not press_on(edit show, count - 1.0 / 240.0) and press_on(edit show, count)
  }

  expect turns_in_hand(edit show, 60) == [(:trunk, 49.0, 55.0)]
}

test "a piece that falls just after More time was pressed still has a whole count when it's back" {
  var fates = List.filled(13, Fate {})
  fates[12].held = 99
  fates[6] = Fate { falls: 93, held_again: 99 }
  scenes = scenes_of(fates, presses: [90, 90, 90, 95])
  expect scenes[100..106].map(it => it.in_hand) == [some(12), none, none, some(6), some(6), none]
}

test "a piece comes back without its extra time, and can't pass fifty-nine" {
  var show = night_of_trunks()
  keep_up_until(edit show, 43.0)
  expect press_on(edit show, 45.0)
  expect turns_in_hand(edit show, 53) == [(:trunk, 45.0, 51.0)]
  expect show.deliveries.waiting
    == [Arrival { piece: Piece { number: 12, kind: :trunk }, deadline: 59 * 240 }]
  expect not press_on(edit show, 53.0) and show.deliveries.extensions_left == 2
  expect turns_in_hand(edit show, 60) == [(:trunk, 53.0, 59.0)]
}

test "the last piece to come back can be kept until fifty-nine, and no longer" {
  var fates = List.filled(13, Fate {})
  fates[6] = Fate { falls: 96, held_again: 99 }
  scenes = scenes_of(fates, presses: [107, 107, 107])
  expect scenes[116].in_hand == 6
  expect scene_on(scenes, 59) == Scene { in_hand: none, waiting: [], lost: [6] }
}
