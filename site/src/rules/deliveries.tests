import ./geometry { point }
import ./helpers { place_on, play_to, trunk_first }
import ./show { Hold, Show }

fn opening_night() -> Show {
  var show = Show.with_order(trunk_first, :opening_night)
  place_on(edit show, 0.0, 0.0)
  show
}

// Plays on without touching anything, and lists each piece that's in hand, from when and to when.
fn turns_in_hand(edit show: Show, until: Int) -> List<(Furniture, F64, F64)> {
  var turns = List<(Furniture, F64, F64)>(), since = show.time()
  while show.count() < until {
    held = show.in_hand()
    cues = show.tick()
    expect cues.has(:hand(:handover)) == (held is none and show.in_hand() is not none)
    expect cues.has(:hand(:withdrawal)) == (held is not none and show.in_hand() is none)
    if held is none { since = show.time() }
    if held is some(kind) and show.in_hand() != kind { turns.push((kind, since, show.time())) }
  }

  turns
}

test "the first piece has no deadline, and the count waits for it" {
  var show = Show.with_order(trunk_first, :opening_night)
  for _ in 0..10 * 240 { expect show.tick().is_empty() }
  expect show.in_hand() == :trunk and show.ticks == 0
}

test "case 1: pieces that I keep are withdrawn six counts after they arrived" {
  var show = opening_night()
  expect turns_in_hand(edit show, 19) == [
    (:dining_table, 1.0, 7.0), (:piano, 8.0, 13.0), (:wardrobe, 14.0, 17.0), (:dresser, 18.0, 19.0),
  ]
  expect show.deliveries.lost_property.map(piece => piece.number) == [1, 2, 3, 4]
}

test "case 2: a piece comes to hand when it has arrived, and a count after the last went down" {
  var show = opening_night()
  place_on(edit show, 2.5, 0.0)
  _ = play_to(edit show, 5.0)
  show.place(Hold { at: point(0.0, 30.0) })
  expect show.pile.bodies.size == 2
  expect play_to(edit show, 7.0).has(:hand(:handover)) and show.in_hand() == :piano
  place_on(edit show, 10.5, 0.0)
  _ = play_to(edit show, 11.0)
  expect show.in_hand() is none and show.deliveries.waiting.size == 1
  expect turns_in_hand(edit show, 17) == [(:wardrobe, 11.5, 17.0)]
}

test "a piece that's set down on its last tick leaves the next a whole count" {
  var show = opening_night()
  place_on(edit show, 17.0 - 1.0 / 240.0, 0.0)
  expect turns_in_hand(edit show, 19) == [(:dresser, 18.0 - 1.0 / 240.0, 19.0)]
}

test "case 8: in a rehearsal, all thirteen pieces can be down before count 13" {
  var show = Show.with_order(trunk_first, :rehearsal)
  for count in 0..13 { place_on(edit show, F64(count), F64(count % 5 - 2)) }
  expect show.pile.bodies.map(body => body.kind) == trunk_first and show.count() == 12
}

test "case 8: in a rehearsal, the second piece can be kept until 59.5" {
  var show = Show.with_order(trunk_first, :rehearsal)
  place_on(edit show, 0.0, 0.0)
  expect not play_to(edit show, 59.5).any(cue => cue is :hand(_))
  place_on(edit show, 59.5, 0.0)
  expect show.pile.bodies.map(body => body.kind) == [:trunk, :dining_table]
}
