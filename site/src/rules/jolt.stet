// What a beat does to the furniture.
import ./body { Body, Motion }
import ./contacts { Contact }
import ./drums { Drum, Kilograms, drum_width, last_count, more_weight_always_softens, striking_on }
import ./solver { solve }
import ./stacks { has_no_mark, spread, stands_apart }

// A struck head bulges, so its rim has only this share of the kick at its middle.
const rim_share = 0.6

// Furniture is springy, so a jolt grows by this share with each meter that it travels up.
const spring = 0.07

// On sixty, everything on the drums gets this much upward speed as well as the five kicks.
const finale_leap = 2.2

// A count, and the loads that were on the drums when it came.
pub data Beat { count: Int = 0, loads: [Kilograms; 5] = [0; 5] }

pub fn Beat.drums(self) -> List<Drum> { striking_on(@count) }

pub fn Beat.is_silent(self) -> Bool { not Drum.all.any(drum => drum.strikes_on(@count)) }

pub fn Beat.strikes(self, contact: Contact) -> Bool {
  contact.against is :drum(drum) and drum.strikes_on(@count)
}

// The drum's kick in meters a second, which is 0 if it doesn't strike on this beat.
pub fn Beat.speed(self, drum: Drum) -> F64 { F64(drum.kick(@count, @loads[Int(drum)])) / 1e6 }

// A drum is softened by its own load, whatever is on the others, and rounding doesn't undo that.
pub proof fn more_weight_slows_the_head(drum: Drum, lighter: Beat, heavier: Beat) {
  require lighter.count == heavier.count and drum.strikes_on(lighter.count)
  require lighter.loads[Int(drum)] < heavier.loads[Int(drum)]
  claim 0.0 < heavier.speed(drum) < lighter.speed(drum)

  more_weight_always_softens(
    drum,
    lighter.count,
    lighter.loads[Int(drum)],
    heavier.loads[Int(drum)],
  )
}

// The shape of a struck drumhead: its share of the full kick, at this distance from its middle.
pub fn bulge(offset: F64) -> F64 {
  1.0 - (1.0 - rim_share) * (2.0 * offset / drum_width).powi(2)
}

// Whether the marked pieces are clear of all the others, and of every drum that strikes.
pub spec fn is_spared(stack: [Bool], beat: Beat, touching: [Contact]) -> Bool {
  stands_apart(stack, touching) and every contact in touching {
    if beat.strikes(contact) { stack.get(contact.piece) != true }
  }
}

// The motion that the beat adds to each piece, or none if its stack isn't on a struck drum.
pub fn jolts(beat: Beat, bodies: [Body], touching: [Contact]) -> List<Motion?> {
  claim result.size == bodies.size
  claim every contact in touching {
    if beat.strikes(contact) { result[contact.piece] is not none }
  }

  claim every stack: List<Bool> {
    if stack.size == bodies.size and is_spared(stack, beat, touching) {
      every index in 0..stack.size {
        if stack[index] { result[index] is none }
      }
    }
  }

  var struck = List.filled(bodies.size, false)
  for at, contact in touching {
    invariant every done in touching[..at] {
      if beat.strikes(done) { struck.get(done.piece) == true }
    }

    invariant every stack: List<Bool> {
      if stack.size == bodies.size and is_spared(stack, beat, touching) {
        has_no_mark(stack, struck)
      }
    }

    if beat.strikes(contact) { struck[contact.piece] = true }
  }

  motions = kicked(beat, bodies, touching)
  jolted = spread(struck, touching)
  List.filled_by(bodies.size, index => {
    if jolted[index] { some(sprung(beat, bodies[index], motions[index])) } else { none }
  })
}

// Where pieces are wedged, the solver's error can outweigh a few kilograms' muffling. So it always
// works with a fastest head of 1 m/s, and its answer is scaled afterward.
fn kicked(beat: Beat, bodies: [Body], touching: [Contact]) -> List<Motion> {
  require not beat.is_silent()

  var fastest = 0.0
  for drum in Drum.all { fastest = max(fastest, beat.speed(drum)) }
  var motions = List.filled(bodies.size, Motion {})
  var fresh = touching.map(contact => contact.unloaded())
  solve(bodies, edit motions, edit fresh, it => head_speed(beat, it, fastest), rounds: 400)
  motions.map(it => Motion { velocity: it.velocity * fastest, spin: it.spin * fastest })
}

// How fast a drumhead comes at this contact, as a share of `fastest`.
fn head_speed(beat: Beat, contact: Contact, fastest: F64) -> F64 {
  :drum(drum) = contact.against else return 0.0
  beat.speed(drum) / fastest * bulge(contact.at.x - drum.middle) * max(contact.normal.y, 0.0)
}

fn sprung(beat: Beat, body: Body, take motion: Motion) -> Motion {
  if beat.count == last_count { motion.velocity.y += finale_leap }
  motion.velocity.y *= 1.0 + spring * body.position.y
  motion
}
