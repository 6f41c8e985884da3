// When pieces arrive and come to hand. lost_property.tests and more_time.tests have the rest of the
// timetable, and timetable_model.tests compares all of it with a plain model.
import random
import ./helpers {
  above, opening_night, place_on, play_to, play_to_phase, play_to_tick, trunk_first, turns_in_hand,
}
import ./show { Cue, Hold, Show }

test "the first piece has no deadline, and the count waits for it" {
  var show = Show.with_order(trunk_first, :opening_night)
  for _ in 0..10 * 240 { expect show.tick().is_empty() }
  expect show.in_hand() == :trunk and show.ticks == 0
}

test "pieces that I keep are withdrawn six counts after they arrived" {
  var show = opening_night()
  expect turns_in_hand(edit show, 19) == [
    (:dining_table, 1.0, 7.0), (:piano, 8.0, 13.0), (:wardrobe, 14.0, 17.0), (:dresser, 18.0, 19.0),
  ]
  expect show.deliveries.lost_property.map(piece => piece.number) == [1, 2, 3, 4]
}

test "a piece comes to hand when it has arrived, and a count after the last went down" {
  var show = opening_night()
  place_on(edit show, 2.5, 0.0)
  _ = play_to(edit show, 5.0)
  show.place(above(0.0))
  expect show.pile.bodies.size == 2
  expect play_to(edit show, 7.0).has(:hand(:handover)) and show.in_hand() == :piano
  place_on(edit show, 10.5, 0.0)
  _ = play_to(edit show, 11.0)
  expect show.in_hand() is none and show.deliveries.waiting.size == 1
  expect turns_in_hand(edit show, 17) == [(:wardrobe, 11.5, 17.0)]
}

test "a piece that's set down on its last tick leaves the next a whole count" {
  var show = opening_night()
  place_on(edit show, 17.0 - 1.0 / 240.0, 0.0)
  expect turns_in_hand(edit show, 19) == [(:dresser, 18.0 - 1.0 / 240.0, 19.0)]
}

test "in a rehearsal, all thirteen pieces can be down before count 13" {
  var show = Show.with_order(trunk_first, :rehearsal)
  for count in 0..13 { place_on(edit show, F64(count), F64(count % 5 - 2)) }
  expect show.pile.bodies.map(body => body.kind) == trunk_first and show.count() == 12
}

test "in a rehearsal, the second piece can be kept until 59.5" {
  var show = Show.with_order(trunk_first, :rehearsal)
  place_on(edit show, 0.0, 0.0)
  expect not play_to(edit show, 59.5).any(cue => cue is :hand(_))
  place_on(edit show, 59.5, 0.0)
  expect show.pile.bodies.map(body => body.kind) == [:trunk, :dining_table]
}

// The pieces that the books have on the stage are just the bodies that aren't in the pit.
fn expect_each_piece_in_one_place(show: Show) {
  books = show.deliveries
  placed = books.on_stage.map(it => it.piece)
  everywhere = books.to_come + books.waiting.map(it => it.piece) + placed + books.lost_property
  expect everywhere.sorted_by(piece => piece.number) == books.pieces and books.pieces.size == 13
  expect placed.map(piece => piece.kind)
    == show.pile.bodies.filter(body => not body.is_in_pit()).map(body => body.kind)
}

test "in a careless show, no piece is doubled or vanishes, and the forecast comes true" {
  set_time_limit(120s)
  (seed, is_pressing) = (each(0..4), each(false, true))
  var show = Show(seed, kind: :opening_night), generator = random.new(seed), crashes = 0
  place_on(edit show, 0.0, 2.5)
  while show.phase() != :over {
    if generator.below(400) == 0 { show.place(above(generator.normal() * 3.0)) }

    forecast = show.deliveries.forecast(show.count())
    if is_pressing and generator.below(2000) == 0 { show.extend() }
    crashes += show.tick().count(cue => cue is :crash)
    expect_each_piece_in_one_place(show)
    if forecast is some(it) and it.count == show.count() and it.piece is some(piece) {
      expect show.deliveries.waiting.last() == Arrival { piece, deadline: show.ticks + 6 * 240 }
    }
  }

  expect crashes > 0
}

fn heard(cues: [Cue]) -> List<Cue> { cues.filter(cue => cue is not :hand(_)) }

test "the same pieces, set down at the same places and moments, behave alike in a rehearsal" {
  set_time_limit(120s)
  (seed, is_pressing) = (each(0..4), each(false, true))
  var night = Show(seed, kind: :opening_night), generator = random.new(seed)
  var moves = List<(Int, Hold)>(), cues = List<Cue>()
  while night.phase() != :over {
    if night.in_hand() is not none and generator.below(1100) == 0 {
      hold = above(generator.normal() * 2.0, turns: generator.below(4))
      moves.push((night.ticks, hold))
      night.place(hold)
    }

    if is_pressing and generator.below(1100) == 0 { night.extend() }
    cues.append(night.tick())
  }

  var rehearsal = Show.with_order(night.pile.bodies.map(body => body.kind), :rehearsal)
  var rehearsed = List<Cue>()
  for (tick, hold) in moves {
    rehearsed.append(play_to_tick(edit rehearsal, tick))
    rehearsal.place(hold)
  }

  rehearsed.append(play_to_phase(edit rehearsal, :over))
  expect cues.has(:hand(:withdrawal)) and heard(cues) == rehearsed
  expect (night.deliveries.extensions_left < 3) == is_pressing
  expect night.pile == rehearsal.pile and night.height == rehearsal.height
}
