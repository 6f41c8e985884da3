// A plain model of an opening night's timetable, written from the rules in README.md. It's a check
// on deliveries.stet, so it shares none of that code.
import random
import ./fates { Fate, Scene, scenes_of }

// Where one piece is. Times are in half counts.
type Whereabouts = due(Int) | arrived(Int) | staged | lost(Int)

fn oldest_first(places: [Whereabouts], since: fn(Whereabouts) -> Int?) -> List<Int> {
  List
    .filled_by(13, number => number)
    .filter(number => since(places[number]) is not none)
    .sorted_by(number => (since(places[number]) else 0, number))
}

fn arrived_in(places: [Whereabouts]) -> List<Int> {
  oldest_first(places, place => if place is :arrived(half) { some(half) } else { none })
}

fn lost_in(places: [Whereabouts]) -> List<Int> {
  oldest_first(places, place => if place is :lost(half) { some(half) } else { none })
}

// Whether each piece that's waiting or may yet arrive would have a count in hand, if the one in
// hand were withdrawn on `end`, and the player kept them all.
fn leaves_time(places: [Whereabouts], now: Int, end: Int) -> Bool {
  var arrivals = [94, 98, 106].filter(half => half > now), emptied = end
  for number, place in places {
    if place is :due(half) | :arrived(half) and number != arrived_in(places)[0] {
      arrivals.push(half)
    }
  }

  for half in arrivals.sorted() {
    if half + 12 - max(half, emptied + 2) < 2 { return false }
    emptied = half + 12
  }

  true
}

fn modeled_scenes(fates: [Fate], presses: [Int]) -> List<Scene> {
  var extra = 0, granted = 0
  var places: List<Whereabouts> = [:staged], scenes = List<Scene>(), emptied = 0, held = 0
  for count in [1, 7, 11, 13, 17, 19, 23, 29, 31, 37, 41, 43] { places.push(:due(2 * count)) }
  for half in 1..=130 {
    for number, edit place in places {
      if place == :due(half) { place = :arrived(half) }
      if place == :staged and fates[number].falls == half { place = :lost(half) }
    }

    if arrived_in(places).first() is some(number)
        and places[number] == :arrived(half - 12 - extra) {
      (places[number], emptied, held, extra) = (:lost(half), half, 0, 0)
    }

    if half is 94 | 98 | 106 and lost_in(places).first() is some(number) {
      places[number] = :arrived(half)
    }

    in_hand = if half >= emptied + 2 { arrived_in(places).first() } else { none }
    scenes.push(Scene { in_hand, waiting: arrived_in(places), lost: lost_in(places) })
    number = in_hand else continue
    :arrived(at) = places[number] else panic("a piece in hand has arrived")
    for _ in 0..presses.count(it => it == half) {
      end = at + 12 + extra + 4
      if granted < 3 and end <= 118 and leaves_time(places, half, end) {
        (extra, granted) = (extra + 4, granted + 1)
      }
    }

    if held < fates[number].held_for(at >= 94) {
      held += 1
    } else {
      (places[number], emptied, held, extra) = (:staged, half, 0, 0)
    }
  }

  scenes
}

test "whatever I set down and whatever falls, the deliveries agree with a plain model" (seed: Int) {
  // A piece often falls just as another does, or is withdrawn, or is due back.
  var generator = random.new(seed)
  (slowness, clumsiness) = (1 + generator.below(16), generator.float())
  fates = List.filled_by(13, _ => {
    half = if generator.below(2) == 0 { 2 + 4 * generator.below(30) } else { generator.below(130) }
    falls = if generator.float() < clumsiness { some(half) } else { none }
    Fate { held: generator.below(slowness), held_again: generator.below(slowness), falls }
  })

  expect scenes_of(fates) == modeled_scenes(fates, [])

  // The presses are bunched, so that some nights still have all three for their last pieces.
  first = generator.below(120)
  presses = List.filled_by(generator.below(30), _ => first + generator.below(30))
  expect scenes_of(fates, presses: presses) == modeled_scenes(fates, presses)
}
