import random
import ./helpers { above, place_on, play_to, play_to_phase, play_to_tick, trunk_first }
import ./show { Cue, Hold, Show }

fn opening_night() -> Show {
  var show = Show.with_order(trunk_first, :opening_night)
  place_on(edit show, 0.0, 0.0)
  show
}

// Plays on without touching anything, and lists each piece that's in hand, from when and to when.
fn turns_in_hand(edit show: Show, until: Int) -> List<(Furniture, F64, F64)> {
  var turns = List<(Furniture, F64, F64)>(), since = show.time()
  while show.count() < until {
    held = show.in_hand()
    cues = show.tick()
    expect cues.has(:hand(:handover)) == (held is none and show.in_hand() is not none)
    expect cues.has(:hand(:withdrawal)) == (held is not none and show.in_hand() is none)
    if held is none { since = show.time() }
    if held is some(kind) and show.in_hand() != kind { turns.push((kind, since, show.time())) }
  }

  turns
}

test "the first piece has no deadline, and the count waits for it" {
  var show = Show.with_order(trunk_first, :opening_night)
  for _ in 0..10 * 240 { expect show.tick().is_empty() }
  expect show.in_hand() == :trunk and show.ticks == 0
}

test "case 1: pieces that I keep are withdrawn six counts after they arrived" {
  var show = opening_night()
  expect turns_in_hand(edit show, 19) == [
    (:dining_table, 1.0, 7.0), (:piano, 8.0, 13.0), (:wardrobe, 14.0, 17.0), (:dresser, 18.0, 19.0),
  ]
  expect show.deliveries.lost_property.map(piece => piece.number) == [1, 2, 3, 4]
}

test "case 2: a piece comes to hand when it has arrived, and a count after the last went down" {
  var show = opening_night()
  place_on(edit show, 2.5, 0.0)
  _ = play_to(edit show, 5.0)
  show.place(above(0.0))
  expect show.pile.bodies.size == 2
  expect play_to(edit show, 7.0).has(:hand(:handover)) and show.in_hand() == :piano
  place_on(edit show, 10.5, 0.0)
  _ = play_to(edit show, 11.0)
  expect show.in_hand() is none and show.deliveries.waiting.size == 1
  expect turns_in_hand(edit show, 17) == [(:wardrobe, 11.5, 17.0)]
}

test "a piece that's set down on its last tick leaves the next a whole count" {
  var show = opening_night()
  place_on(edit show, 17.0 - 1.0 / 240.0, 0.0)
  expect turns_in_hand(edit show, 19) == [(:dresser, 18.0 - 1.0 / 240.0, 19.0)]
}

test "case 8: in a rehearsal, all thirteen pieces can be down before count 13" {
  var show = Show.with_order(trunk_first, :rehearsal)
  for count in 0..13 { place_on(edit show, F64(count), F64(count % 5 - 2)) }
  expect show.pile.bodies.map(body => body.kind) == trunk_first and show.count() == 12
}

test "case 8: in a rehearsal, the second piece can be kept until 59.5" {
  var show = Show.with_order(trunk_first, :rehearsal)
  place_on(edit show, 0.0, 0.0)
  expect not play_to(edit show, 59.5).any(cue => cue is :hand(_))
  place_on(edit show, 59.5, 0.0)
  expect show.pile.bodies.map(body => body.kind) == [:trunk, :dining_table]
}

fn numbers(pieces: [Piece]) -> List<Int> { pieces.map(piece => piece.number) }

test "case 1: the three pieces that were lost first come back, and are withdrawn again" {
  var show = opening_night()
  _ = play_to(edit show, 46.0)
  expect show.deliveries.forecast(46)
    == Forecast { count: 47, piece: Piece { number: 1, kind: :dining_table } }
  _ = play_to(edit show, 49.0)
  expect show.deliveries.waiting.map(it => it.deadline) == [53 * 240, 55 * 240]
  expect turns_in_hand(edit show, 60)
    == [(:dining_table, 50.0, 53.0), (:piano, 54.0, 55.0), (:wardrobe, 56.0, 59.0)]
  expect numbers(show.deliveries.lost_property) == [4, 5, 6, 7, 8, 9, 10, 11, 12, 1, 2, 3]
  expect show.deliveries.forecast(53) is none
}

// What the player does with a piece, and what becomes of it. These are in half counts: how long
// it's held at first and if it comes back, and when it reaches the pit if it's on the stage then.
data Fate { held: Int = 1, held_again: Int = 1, falls: Int? = none }

fn Fate.held_for(self, is_back: Bool) -> Int {
  if is_back { @held_again } else { @held }
}

// For each half count: the piece in hand, all that have arrived, and lost property.
data Scene { in_hand: Int?, waiting: List<Int>, lost: List<Int> }

// Plays the deliveries alone, with no furniture to move. More time is pressed on these half counts.
fn scenes_of(fates: [Fate], presses: List<Int> = []) -> List<Scene> {
  var deliveries = Deliveries.one_by_one(trunk_first), scenes = List<Scene>()
  var bodies: List<Int> = [0], in_pit: List<Bool> = [false]
  var returned = List<Int>()
  deliveries.set_down(0, 0)
  for half in 1..=130 {
    tick = half * 120
    for body, placed in bodies {
      if fates[placed].falls == half { in_pit[body] = true }
    }

    _ = deliveries.advance(tick, in_pit)
    if half is 94 | 98 | 106
        and deliveries.waiting.last() is some(arrival)
        and arrival.deadline == tick + 6 * 240 {
      returned.push(arrival.piece.number)
    }

    for _ in 0..presses.count(it => it == half) { deliveries.extend(tick) }
    in_hand = deliveries.in_hand(tick)?.piece.number
    waiting = deliveries.waiting.map(it => it.piece.number)
    scenes.push(Scene { in_hand, waiting, lost: numbers(deliveries.lost_property) })
    number = in_hand else continue
    if tick == deliveries.hand_tick + fates[number].held_for(returned.has(number)) * 120 {
      deliveries.set_down(tick, bodies.size)
      bodies.push(number)
      in_pit.push(false)
    }
  }

  scenes
}

fn scene_on(scenes: [Scene], count: Int) -> Scene { scenes[2 * count - 1] }

test "case 4: a piece in the pit comes back once, and a turn with nothing lost is gone" {
  var fates = List.filled(13, Fate {})
  (chair, ladder) = (6, 8)
  fates[chair].falls = 50
  fates[ladder] = Fate { falls: 100, held_again: 99 }
  scenes = scenes_of(fates)
  expect scene_on(scenes, 24).lost.is_empty() and scene_on(scenes, 25).lost == [chair]
  expect scene_on(scenes, 47) == Scene { in_hand: chair, waiting: [chair], lost: [] }
  expect scene_on(scenes, 49) == Scene { in_hand: none, waiting: [], lost: [] }
  expect scene_on(scenes, 52) == Scene { in_hand: none, waiting: [], lost: [ladder] }
  expect scene_on(scenes, 53) == Scene { in_hand: ladder, waiting: [ladder], lost: [] }
  expect scenes[116].in_hand == ladder
  expect scene_on(scenes, 59) == Scene { in_hand: none, waiting: [], lost: [ladder] }
}

test "case 4: a piece that's withdrawn on 49 arrives again on 49" {
  var fates = List.filled(13, Fate {})
  fates[12] = Fate { held: 99, held_again: 99 }
  scenes = scenes_of(fates)
  expect scene_on(scenes, 47) == Scene { in_hand: 12, waiting: [12], lost: [] }
  expect scene_on(scenes, 49) == Scene { in_hand: none, waiting: [12], lost: [] }
  expect scenes[98..109].map(it => it.in_hand) == [none] + List.filled(10, some(12))
  expect scene_on(scenes, 55) == Scene { in_hand: none, waiting: [], lost: [12] }
}

test "pieces that are lost at the same moment join in the order of the original delivery" {
  // The table is withdrawn and comes back, so it's set down after the lamp.
  var deliveries = Deliveries.one_by_one(trunk_first), bodies = 0
  for count in 0..55 {
    _ = deliveries.advance(count * 240, List.filled(bodies, false))
    if deliveries.in_hand(count * 240) is some(it) and not (1 <= count < 13 or count >= 49) {
      expect it.piece.number != 2
      deliveries.set_down(count * 240, bodies)
      bodies += 1
    }
  }

  expect deliveries.on_stage.last()?.piece.number == 1 and deliveries.lost_property.is_empty()
  expect deliveries.advance(55 * 240, List.filled(bodies, true)) == :withdrawal
  expect numbers(deliveries.lost_property) == List.filled_by(13, number => number)
}

// The ticket's words, with a place for each piece. Times are in half counts.
type Whereabouts = due(Int) | arrived(Int) | staged | lost(Int)

fn oldest_first(places: [Whereabouts], since: fn(Whereabouts) -> Int?) -> List<Int> {
  List
    .filled_by(13, number => number)
    .filter(number => since(places[number]) is not none)
    .sorted_by(number => (since(places[number]) else 0, number))
}

fn arrived_in(places: [Whereabouts]) -> List<Int> {
  oldest_first(places, place => if place is :arrived(half) { some(half) } else { none })
}

fn lost_in(places: [Whereabouts]) -> List<Int> {
  oldest_first(places, place => if place is :lost(half) { some(half) } else { none })
}

// Whether each piece that's waiting or may yet arrive would have a count in hand, if the one in
// hand were withdrawn on `end`, and the player kept them all.
fn leaves_time(places: [Whereabouts], now: Int, end: Int) -> Bool {
  var arrivals = [94, 98, 106].filter(half => half > now), emptied = end
  for number, place in places {
    if place is :due(half) | :arrived(half) and number != arrived_in(places)[0] {
      arrivals.push(half)
    }
  }

  for half in arrivals.sorted() {
    if half + 12 - max(half, emptied + 2) < 2 { return false }
    emptied = half + 12
  }

  true
}

fn modeled_scenes(fates: [Fate], presses: [Int]) -> List<Scene> {
  var extra = 0, granted = 0
  var places: List<Whereabouts> = [:staged], scenes = List<Scene>(), emptied = 0, held = 0
  for count in [1, 7, 11, 13, 17, 19, 23, 29, 31, 37, 41, 43] { places.push(:due(2 * count)) }
  for half in 1..=130 {
    for number, edit place in places {
      if place == :due(half) { place = :arrived(half) }
      if place == :staged and fates[number].falls == half { place = :lost(half) }
    }

    if arrived_in(places).first() is some(number)
        and places[number] == :arrived(half - 12 - extra) {
      (places[number], emptied, held, extra) = (:lost(half), half, 0, 0)
    }

    if half is 94 | 98 | 106 and lost_in(places).first() is some(number) {
      places[number] = :arrived(half)
    }

    in_hand = if half >= emptied + 2 { arrived_in(places).first() } else { none }
    scenes.push(Scene { in_hand, waiting: arrived_in(places), lost: lost_in(places) })
    number = in_hand else continue
    :arrived(at) = places[number] else panic("a piece in hand has arrived")
    for _ in 0..presses.count(it => it == half) {
      end = at + 12 + extra + 4
      if granted < 3 and end <= 118 and leaves_time(places, half, end) {
        (extra, granted) = (extra + 4, granted + 1)
      }
    }

    if held < fates[number].held_for(at >= 94) {
      held += 1
    } else {
      (places[number], emptied, held, extra) = (:staged, half, 0, 0)
    }
  }

  scenes
}

test "whatever I set down and whatever falls, the deliveries agree with a plain model" (seed: Int) {
  // A piece often falls just as another does, or is withdrawn, or is due back.
  var generator = random.new(seed)
  (slowness, clumsiness) = (1 + generator.below(16), generator.float())
  fates = List.filled_by(13, _ => {
    half = if generator.below(2) == 0 { 2 + 4 * generator.below(30) } else { generator.below(130) }
    falls = if generator.float() < clumsiness { some(half) } else { none }
    Fate { held: generator.below(slowness), held_again: generator.below(slowness), falls }
  })

  expect scenes_of(fates) == modeled_scenes(fates, [])

  // The presses are bunched, so that some nights still have all three for their last pieces.
  first = generator.below(120)
  presses = List.filled_by(generator.below(30), _ => first + generator.below(30))
  expect scenes_of(fates, presses: presses) == modeled_scenes(fates, presses)
}

// The pieces that the books have on the stage are just the bodies that aren't in the pit.
fn expect_each_piece_in_one_place(show: Show) {
  books = show.deliveries
  placed = books.on_stage.map(it => it.piece)
  everywhere = books.to_come + books.waiting.map(it => it.piece) + placed + books.lost_property
  expect everywhere.sorted_by(piece => piece.number) == books.pieces and books.pieces.size == 13
  expect placed.map(piece => piece.kind)
    == show.pile.bodies.filter(body => not body.is_in_pit()).map(body => body.kind)
}

test "in a careless show, no piece is doubled or vanishes, and the forecast comes true" {
  set_time_limit(120s)
  (seed, is_pressing) = (each(0..4), each(false, true))
  var show = Show(seed, kind: :opening_night), generator = random.new(seed), crashes = 0
  place_on(edit show, 0.0, 2.5)
  while show.phase() != :over {
    if generator.below(400) == 0 { show.place(above(generator.normal() * 3.0)) }

    forecast = show.deliveries.forecast(show.count())
    if is_pressing and generator.below(2000) == 0 { show.extend() }
    crashes += show.tick().count(cue => cue is :crash)
    expect_each_piece_in_one_place(show)
    if forecast is some(it) and it.count == show.count() and it.piece is some(piece) {
      expect show.deliveries.waiting.last() == Arrival { piece, deadline: show.ticks + 6 * 240 }
    }
  }

  expect crashes > 0
}

fn heard(cues: [Cue]) -> List<Cue> { cues.filter(cue => cue is not :hand(_)) }

test "the same pieces, set down at the same places and moments, behave alike in a rehearsal" {
  set_time_limit(120s)
  (seed, is_pressing) = (each(0..4), each(false, true))
  var night = Show(seed, kind: :opening_night), generator = random.new(seed)
  var moves = List<(Int, Hold)>(), cues = List<Cue>()
  while night.phase() != :over {
    if night.in_hand() is not none and generator.below(1100) == 0 {
      hold = above(generator.normal() * 2.0, turns: generator.below(4))
      moves.push((night.ticks, hold))
      night.place(hold)
    }

    if is_pressing and generator.below(1100) == 0 { night.extend() }
    cues.append(night.tick())
  }

  var rehearsal = Show.with_order(night.pile.bodies.map(body => body.kind), :rehearsal)
  var rehearsed = List<Cue>()
  for (tick, hold) in moves {
    rehearsed.append(play_to_tick(edit rehearsal, tick))
    rehearsal.place(hold)
  }

  rehearsed.append(play_to_phase(edit rehearsal, :over))
  expect cues.has(:hand(:withdrawal)) and heard(cues) == rehearsed
  expect (night.deliveries.extensions_left < 3) == is_pressing
  expect night.pile == rehearsal.pile and night.height == rehearsal.height
}

test "case 8: in a rehearsal, nothing comes back from the pit" {
  var show = Show.with_order([:dining_table], :rehearsal)
  place_on(edit show, 0.0, 2.5)
  expect play_to(edit show, 46.0).has(:crash)
  expect turns_in_hand(edit show, 59).is_empty() and show.in_hand() is none
}

// Plays on to this count, presses More time, and returns whether that was granted.
fn press_on(edit show: Show, count: F64) -> Bool {
  _ = play_to(edit show, count)
  before = show
  show.extend()
  expect before.can_extend() == (show != before)
  before.can_extend()
}

// Plays on to this count. Each piece is set down half a count after it comes to hand, and they make
// five low stacks that lose nothing.
fn keep_up_until(edit show: Show, count: F64) {
  while show.time() < count {
    _ = show.tick()
    if show.in_hand() is not none and show.ticks == show.deliveries.hand_tick + 120 {
      show.place(above(F64(show.pile.bodies.size % 5 - 2)))
    }
  }
}

fn night_of_trunks() -> Show {
  var show = Show.with_order(List.filled(13, Furniture.trunk), :opening_night)
  place_on(edit show, 0.0, -2.0)
  show
}

test "More time, case 1: the second piece gains two counts, and the third keeps its deadline" {
  var show = opening_night()
  expect press_on(edit show, 5.0) and show.ticks_left() == 4 * 240
  expect show.deliveries.extensions_left == 2
  expect turns_in_hand(edit show, 13) == [(:dining_table, 5.0, 9.0), (:piano, 10.0, 13.0)]
}

test "More time, case 2: two presses go to one piece" {
  var show = opening_night()
  expect press_on(edit show, 3.0) and press_on(edit show, 3.0)
  expect show.ticks_left() == 8 * 240 and show.deliveries.extensions_left == 1
  place_on(edit show, 9.5, 0.0)
  expect turns_in_hand(edit show, 13) == [(:piano, 10.5, 13.0)]
}

test "More time, case 3: a piece is kept past thirty, and the critics keep their counts" {
  var show = night_of_trunks()
  keep_up_until(edit show, 23.0)
  expect press_on(edit show, 28.5)
  place_on(edit show, 30.8, 0.0)
  _ = play_to(edit show, 31.0 - 1.0 / 240.0)
  expect show.critics.marks.size == 2
  _ = show.tick()
  expect show.critics.marks.size == 3
  expect turns_in_hand(edit show, 35) == [(:trunk, 31.8, 35.0)]
}

test "More time, case 4: a fourth press isn't granted" {
  var show = night_of_trunks()
  for count in [1.2, 23.2, 31.2] {
    keep_up_until(edit show, count)
    expect press_on(edit show, count)
  }

  keep_up_until(edit show, 37.0)
  expect not press_on(edit show, 38.0) and show.deliveries.extensions_left == 0
  expect turns_in_hand(edit show, 43) == [(:trunk, 38.0, 43.0)]
}

test "More time, case 5: the first piece and an empty hand can't have it" {
  var show = Show.with_order(trunk_first, :opening_night)
  expect not press_on(edit show, 0.0)
  place_on(edit show, 0.0, 0.0)
  place_on(edit show, 2.5, 0.0)
  expect not press_on(edit show, 4.0)
  _ = play_to(edit show, 7.0)
  expect show.ticks_left() == 6 * 240 and show.deliveries.extensions_left == 3
}

test "More time, case 6: a piece comes back without its extra time, and can't pass fifty-nine" {
  var show = night_of_trunks()
  keep_up_until(edit show, 43.0)
  expect press_on(edit show, 45.0)
  expect turns_in_hand(edit show, 53) == [(:trunk, 45.0, 51.0)]
  expect show.deliveries.waiting
    == [Arrival { piece: Piece { number: 12, kind: :trunk }, deadline: 59 * 240 }]
  expect not press_on(edit show, 53.0) and show.deliveries.extensions_left == 2
  expect turns_in_hand(edit show, 60) == [(:trunk, 53.0, 59.0)]
}

test "More time, case 8: a rehearsal never grants it" {
  var show = Show.with_order(trunk_first, :rehearsal)
  place_on(edit show, 0.0, 0.0)
  expect not press_on(edit show, 5.0)
}

test "a piece can have just the time that leaves the next a whole count, arrived or not" {
  (arrival, most) = each(
    (1, 2),
    (7, 1),
    (11, 0),
    (13, 1),
    (17, 0),
    (19, 1),
    (23, 2),
    (29, 0),
    (31, 2),
    (37, 1),
    (41, 0),
  )
  var show = night_of_trunks()
  keep_up_until(edit show, F64(arrival))
  count = F64(arrival) + each(0.0, 6.0 - 1.0 / 240.0)
  for _ in 0..most { expect press_on(edit show, count) }
  expect not press_on(edit show, count)
  end = F64(arrival + 6 + 2 * most)
  expect turns_in_hand(edit show, arrival + 8 + 2 * most)[1..] == [(:trunk, end + 1.0, end + 2.0)]
}

test "a turn of lost property's holds More time back until it has gone by with nothing" {
  var show = night_of_trunks()
  keep_up_until(edit show, 43.0)
  expect press_on(edit show, 43.0)
  for count in [47.0, 49.0] {
    expect not press_on(edit show, count - 1.0 / 240.0) and press_on(edit show, count)
  }

  expect turns_in_hand(edit show, 60) == [(:trunk, 49.0, 55.0)]
}

test "a piece that falls just after More time was pressed still has a whole count when it's back" {
  var fates = List.filled(13, Fate {})
  fates[12].held = 99
  fates[6] = Fate { falls: 93, held_again: 99 }
  scenes = scenes_of(fates, presses: [90, 90, 90, 95])
  expect scenes[100..106].map(it => it.in_hand) == [some(12), none, none, some(6), some(6), none]
}

test "the last piece to come back can be kept until fifty-nine, and no longer" {
  var fates = List.filled(13, Fate {})
  fates[6] = Fate { falls: 96, held_again: 99 }
  scenes = scenes_of(fates, presses: [107, 107, 107])
  expect scenes[116].in_hand == 6
  expect scene_on(scenes, 59) == Scene { in_hand: none, waiting: [], lost: [6] }
}
