import random
import ./contacts { find_contacts }
import ./helpers { above, energy, place_on, play_to, play_to_tick }

fn show_of(pieces: [Furniture]) -> Show { Show.with_order(pieces, :rehearsal) }

test "the count waits for the first piece" {
  var show = Show(1)
  expect show.tick().is_empty() and show.ticks == 0 and show.phase() == :ready
  show.place(above(0.0))
  _ = play_to(edit show, 3.0)
  expect show.count() == 3 and show.phase() == :building
}

test "pieces arrive one at a time, a count apart, until there are none" {
  var show = show_of([:trunk, :ladder])
  show.place(above(0.0))
  show.place(above(1.0))
  expect show.pile.bodies.size == 1 and show.in_hand() is none
  _ = play_to(edit show, 1.0)
  expect show.in_hand() == :ladder
  show.place(above(0.0, turns: 1))
  _ = play_to(edit show, 2.0)
  expect show.in_hand() is none and show.height == 58 + 52
}

test "a trunk that's set down just before a beat muffles it" {
  var show = show_of([:lamp, :trunk])
  show.place(above(2.0))
  place_on(edit show, 2.0 - 1.0 / 240.0, -2.0)
  expect show.tick() == [:beat(Beat { count: 2, loads: [90, 0, 0, 0, 6] })]
}

test "a stack on one drum starts to move on that drum's beats, and at no other time" {
  drum = each(Drum.all)
  var show = show_of([:trunk]), jolted = List<Int>()
  show.place(above(drum.middle))
  while show.ticks < finale_tick {
    before = copy show.pile
    _ = show.tick()
    if before.is_still() and show.pile != before { jolted.push(show.ticks) }
  }

  expect jolted == List.filled_by(60 / drum.period, index => (index + 1) * drum.period * 240)
}

test "a stack stays perfectly still while its neighbor is thrown about by another drum" {
  var show = show_of([:ladder, :dining_table])
  show.place(above(2.0))
  place_on(edit show, 1.0, -1.4)
  before = copy show.pile.bodies

  // By now the table has been struck on two, three and four, and the five-drum has struck too.
  _ = play_to_tick(edit show, 6 * 240 - 1)
  expect show.pile.bodies[0] == before[0] and show.pile.bodies[1].position != before[1].position
  _ = show.tick()
  expect show.pile.bodies[0].motion.velocity.y > 1.0
}

test "nothing can be set down once sixty has struck" {
  var show = show_of([:trunk, :ladder])
  show.place(above(0.0))
  _ = play_to_tick(edit show, finale_tick)
  show.place(above(0.0))
  cues = play_to_tick(edit show, last_tick)
  expect cues.filter(cue => cue is :flash | :curtain) == [:flash, :curtain]
  expect show.height == 58 and show.height_at_sixty == 58
}

test "a piece that topples off the end crashes once, and scores nothing" {
  var show = show_of([:dining_table])
  show.place(above(9.0))
  expect play_to_tick(edit show, last_tick).count(cue => cue is :crash) == 1
  expect show.phase() == :over and show.height == 0
}

// How far above the drums a piece's lowest point is in the flash, and how much height it was denied
// by each thing that's allowed to keep it down. A piece that's clamped is being knocked back.
data Leap { was_resting: Bool, air: F64, hooked: F64, knocked: F64, spun: F64 }

// An exception excuses only the height that it cost, so even such a piece has to have been thrown.
fn Leap.is_high_enough(self) -> Bool {
  not @was_resting or @air + @hooked + max(@knocked, 0.0) + max(@spun, 0.0) > 0.1
}

// The drums stand rim to rim, so only a piece that's round an end drum can be below their heads.
fn hangs_over_end(body: Body) -> Bool {
  body.bounds.bottom < -0.01 and max(-body.bounds.left, body.bounds.right) > row_reach
}

fn meets_another(index: Int, bodies: [Body]) -> Bool {
  find_contacts(bodies).any(contact => {
    contact.against is :piece(other) and (contact.piece == index or other == index)
  })
}

fn depth_below_center(body: Body) -> F64 { body.position.y - body.bounds.bottom }

// Plays on to the flash, and follows each piece through its leap.
fn leaps_in(edit show: Show) -> List<Leap> {
  _ = play_to_tick(edit show, finale_tick - 1)
  resting = show.pile.bodies.map(body => body.motion.velocity.length() < 0.1)
  _ = show.tick()
  leaping = copy show.pile.bodies
  var knocked = List.filled(leaping.size, 0.0)
  while show.ticks < flash_tick {
    (before, seconds_left) = (copy show.pile.bodies, F64(flash_tick - show.ticks) / 240.0)
    _ = show.tick()
    for index, body in show.pile.bodies {
      if meets_another(index, before) or hangs_over_end(before[index]) {
        in_free_flight = before[index].motion.velocity.y - 9.8 / 240.0
        knocked[index] += (in_free_flight - body.motion.velocity.y) * seconds_left
      }
    }
  }

  List.filled_by(leaping.size, index => {
    (was, now) = (leaping[index], show.pile.bodies[index])
    Leap {
      was_resting: resting[index],
      air: now.bounds.bottom,
      hooked: if hangs_over_end(was) { -was.bounds.bottom } else { 0.0 },
      knocked: knocked[index],
      spun: depth_below_center(now) - depth_below_center(was),
    }
  })
}

// Starting late keeps this quick, and leaves no time for the tower to fall down first. Each move is
// the centimeters from the middle of the row, and the turns.
fn late_tower(pieces: [Furniture], moves: [(i8, u8)]) -> Show {
  var show = Show { ..show_of(pieces), ticks: 54 * 240 }
  for (x, turns) in moves {
    show.place(above(F64(x) / 100.0, turns: turns % 4))
    _ = play_to_tick(edit show, show.deliveries.hand_tick)
  }

  show
}

test "a piece is off the drums in the flash unless it's held or sent back, and stays until the thaw" (
  seed: u8,
  moves: [(i8, u8); 4],
) {
  set_time_limit(120s)
  var show = late_tower(delivery(seed)[Int(seed) % 9..], moves)
  for leap in leaps_in(edit show) { expect leap.is_high_enough() }
  photographed = copy show.pile
  _ = play_to_tick(edit show, thaw_tick)
  expect show.pile == photographed
}

test "a bed that a toppling trunk knocks back is still off the drums in the flash" {
  var show = late_tower([:bed, :chair, :dresser, :trunk], [(-88, 1), (-26, 1), (1, 1), (43, 1)])
  leaps = leaps_in(edit show)
  expect leaps[0].was_resting and leaps[0].air < 0.1 and leaps[0].knocked > 0.1
  expect leaps.all(leap => leap.air > 0.01 and leap.is_high_enough())
}

test "a lamp that's hooked round an end drum may be down in the flash" {
  var show = late_tower(delivery(8)[8..], [(25, 0), (-1, 1), (-6, 1), (1, 0)])
  leaps = leaps_in(edit show)
  expect leaps[3].was_resting and leaps[3].air < 0.0 and leaps[3].hooked > 0.5
  expect leaps.all(leap => leap.is_high_enough())
}

test "a table that's clamped by a hooked bed may be down in the flash" {
  var show = late_tower(delivery(227)[2..], [(-1, 1), (55, 1), (-67, 2), (-26, 0)])
  leaps = leaps_in(edit show)
  expect leaps[0].was_resting and leaps[0].air < 0.1 and leaps[2].hooked > 0.5
  expect leaps.all(leap => leap.is_high_enough())
}

test "a trunk that stands alone on the four-drum is 10 cm up in the flash, and has no excuse" {
  var show = late_tower([:trunk], [(0, 0)])
  leap = leaps_in(edit show)[0]
  expect leap.air > 0.1 and leap.is_high_enough()
  expect not Leap { ..leap, air: 0.099 }.is_high_enough()
}

test "the score and the loads are measured after the landing" {
  var show = Show { ..show_of([]), ticks: 58 * 240 + 1 }
  for (kind, x) in [(Furniture.dining_table, 1.5), (:ladder, 2.3), (:clock, 2.45)] {
    show.deliveries = Deliveries.all_at_once([kind])
    show.place(above(x))
  }

  _ = play_to_tick(edit show, last_tick)
  expect show.height_at_sixty == 85 + 200 + 172
  expect show.height == 85 and show.loads.sum(load => Int(load)) == 28
}

// Plays a whole show carelessly, and returns the most energy that the furniture ever had beyond
// what the latest strike or placing left it with, or beyond the most that it had in the half second
// before. That span leaves room for pieces that sank into each other to be eased apart.
fn largest_unexplained_gain(seed: Int) -> F64 {
  var show = Show(seed), generator = random.new(seed), given = 0.0, gain = 0.0
  var recent: List<F64> = [0.0]
  sloppiness = generator.float()
  while not show.is_over {
    if show.ticks % 900 == 0 and show.in_hand() is not none {
      show.place(above(generator.normal() * sloppiness, turns: generator.below(4)))
      given = energy(show.pile)
      recent = [given]
    }

    if show.tick().any(cue => cue is :beat(beat) and not beat.is_silent()) {
      given = energy(show.pile)
      recent = [given]
    }

    // That easing adds up to about 2 J in a tick, and nothing else adds any.
    expect energy(show.pile) - recent[recent.size - 1] < 3.0
    var peak = recent[0]
    for earlier in recent { peak = max(peak, earlier) }
    gain = max(gain, energy(show.pile) - min(given, peak))
    recent.push(energy(show.pile))
    if recent.size > 120 { _ = recent.remove(0) }
  }

  gain
}

// A joule would lift the piano by a millimeter.
test "furniture that's tumbling gets no hidden shove either" {
  set_time_limit(120s)
  expect largest_unexplained_gain(each(0..16)) < 1.0
}
