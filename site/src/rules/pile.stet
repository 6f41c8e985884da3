// All the furniture that's been set down, and how it falls, slides and comes to rest.
import ./body { Body, Motion }
import ./contacts { Contact, bearing_contacts, find_contacts, touching_gap }
import ./jolt { Beat, is_spared, jolts }
import ./solver { solve }
import ./stacks { spread, stands_apart }
import ./ticks { ticks_per_second }

const tick_seconds = 1.0 / F64(ticks_per_second)
const gravity = 9.8

// The share of its swaying and spinning that a piece loses each second. A slender tower would
// otherwise rock for minutes.
const drag = 0.5

// A stack comes to rest when no part of it has moved faster than this for a quarter of a second.
const calm_speed = 0.004
const ticks_to_rest = 60

const allowed_overlap = 0.001

// The solver is run again, up to this many times in a tick, until it adds less energy than this.
const most_solves = 20
const allowed_joules = 0.01

pub type Pile { pub readonly bodies: List<Body> = [], contacts: List<Contact> = [] }

pub fn Pile.new() -> Pile { Pile {} }

pub fn Pile.add(edit self, take body: Body) { @bodies.push(body) }

pub fn is_at_rest(body: Body) -> Bool { body.calm_ticks >= ticks_to_rest or body.is_in_pit() }

pub fn Pile.is_still(self) -> Bool { @bodies.all(is_at_rest) }

// Whether all the marked pieces are at rest, and no other piece touches one of them.
pub spec fn is_undisturbed(stack: [Bool], bodies: [Body]) -> Bool {
  stack.size == bodies.size
    and stands_apart(stack, find_contacts(bodies).filter(contact => is_touching(bodies, contact)))
    and every index in 0..stack.size {
      if stack[index] { is_at_rest(bodies[index]) }
    }
}

pub spec fn is_unchanged(stack: [Bool], before: [Body], after: [Body]) -> Bool {
  every index in 0..stack.size {
    if stack[index] { identical(after[index], before[index]) }
  }
}

// Lets one tick pass. A stack whose pieces are all at rest is left out of the simulation, so not
// even a rounding error can move it.
pub fn Pile.step(edit self) {
  claim @bodies.size == old @bodies.size
  claim if old @is_still() { identical(self, old self) }
  claim every stack: List<Bool> {
    if is_undisturbed(stack, old @bodies) { is_unchanged(stack, old @bodies, @bodies) }
  }

  if @is_still() { return }
  found = find_contacts(@bodies)
  touching = found.filter(contact => is_touching(@bodies, contact))
  contacts = with_last_impulses(found, @contacts)
  awake = spread(@bodies.map(body => not is_at_rest(body)), touching)
  var working = contacts.filter(contact => is_among(awake, contact))
  motions = fall(@bodies, edit working)
  easing = ease_apart(@bodies, working)
  stirring = spread(List.filled_by(@bodies.size, index => is_stirring(motions[index])), touching)
  for index, edit body in @bodies {
    if not awake[index] { continue }
    body.motion = motions[index]
    body.calm_ticks = if stirring[index] { 0 } else { body.calm_ticks + 1 }
    body.move_by(
      (motions[index].velocity + easing[index].velocity) * tick_seconds,
      turn: (motions[index].spin + easing[index].spin) * tick_seconds,
    )
  }

  @contacts = working + contacts.filter(contact => not is_among(awake, contact))
}

// These two are for claims, which can't call a function that edits.
pub fn Pile.stepped(take self) -> Pile {
  @step()
  self
}

pub fn Pile.jolted(take self, beat: Beat) -> Pile {
  @jolt(beat)
  self
}

// Jolts the stacks that rest on the drums which strike on this beat.
pub fn Pile.jolt(edit self, beat: Beat) {
  claim @bodies.size == old @bodies.size
  claim if beat.is_silent() { identical(self, old self) }
  claim every stack: List<Bool> {
    if stack.size == @bodies.size and is_spared(stack, beat, bearing_contacts(old @bodies)) {
      is_unchanged(stack, old @bodies, @bodies)
    }
  }

  if beat.is_silent() { return }
  for index, jolt in jolts(beat, @bodies, bearing_contacts(@bodies)) {
    added = jolt else continue
    edit body = @bodies[index]
    body.motion.velocity += added.velocity
    body.motion.spin += added.spin
    body.calm_ticks = 0
  }
}

// The solver needs far fewer rounds if it starts from the last tick's answer. Contacts are paired
// one to one: an impulse that two inherited would double on every tick where pieces are jammed.
fn with_last_impulses(found: [Contact], previous: [Contact]) -> List<Contact> {
  var contacts: List<Contact> = found, unpaired: List<Contact> = copy previous
  for edit contact in contacts {
    earlier = unpaired.remove(predecessor_of(contact, unpaired) else continue)
    contact.push = earlier.push
    contact.friction = earlier.friction
  }

  contacts
}

fn predecessor_of(contact: Contact, previous: [Contact]) -> Int? {
  var predecessor: Int? = none, nearest = 0.02
  for index, earlier in previous {
    if earlier.piece != contact.piece or earlier.against != contact.against { continue }
    distance = (earlier.at - contact.at).length()
    if distance < nearest and earlier.normal.dot(contact.normal) > 0.9 {
      (predecessor, nearest) = (index, distance)
    }
  }

  predecessor
}

// Whether the two sides touch now, or will by the end of this tick.
fn is_touching(bodies: [Body], contact: Contact) -> Bool {
  var velocity = bodies[contact.piece].velocity_at(contact.at)
  if contact.against is :piece(other) { velocity -= bodies[other].velocity_at(contact.at) }
  contact.gap + min(velocity.dot(contact.normal), 0.0) * tick_seconds <= touching_gap
}

fn is_among(pieces: [Bool], contact: Contact) -> Bool {
  match contact.against {
    :drum(_) => pieces[contact.piece]
    :piece(other) => pieces[contact.piece] and pieces[other]
  }
}

fn is_stirring(motion: Motion) -> Bool { motion.velocity.length() + motion.spin.abs() > calm_speed }

// Each piece's motion after a tick of gravity, where no contact may close by more than its gap.
fn fall(bodies: [Body], edit contacts: [Contact]) -> List<Motion> {
  var motions = bodies.map(body => body.motion)
  for edit motion in motions {
    motion.velocity.y -= gravity * tick_seconds
    motion.velocity.x *= 1.0 - drag * tick_seconds
    motion.spin *= 1.0 - drag * tick_seconds
  }

  // After a hard landing the solver starts from impulses that are far too large, and it can stop
  // while they still throw the pieces back. An exact answer never adds energy.
  falling = copy motions
  for _ in 0..most_solves {
    motions = copy falling
    solve(bodies, edit motions, edit contacts, contact => -max(contact.gap, 0.0) / tick_seconds)
    if joules_gained(bodies, motions) < allowed_joules { break }
  }

  motions
}

// The energy that the furniture would gain by taking on these motions for a tick.
fn joules_gained(bodies: [Body], motions: [Motion]) -> F64 {
  var joules = 0.0
  for index, body in bodies {
    (was, now) = (body.motion, motions[index])
    by_speed = (now.velocity.dot(now.velocity) - was.velocity.dot(was.velocity)) / 2.0
    by_height = gravity * now.velocity.y * tick_seconds
    joules += F64(body.kind.kilograms) * (by_speed + by_height)
    joules += body.inertia * (now.spin.powi(2) - was.spin.powi(2)) / 2.0
  }

  joules
}

// The motions that undo some of any overlap. They last for one tick and aren't kept, so that
// mending an overlap can't throw a piece.
fn ease_apart(bodies: [Body], contacts: [Contact]) -> List<Motion> {
  var motions = List.filled(bodies.size, Motion {})
  if contacts.all(contact => contact.gap >= -2.0 * allowed_overlap) { return motions }
  var fresh = contacts.map(contact => contact.unloaded())
  solve(bodies, edit motions, edit fresh, easing_speed, rounds: 8, grip: 0.0)
  motions
}

fn easing_speed(contact: Contact) -> F64 { -0.2 * (contact.gap + allowed_overlap) / tick_seconds }
