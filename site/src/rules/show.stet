// One performance, from the first piece to the final measurement.
//
// A claim gives the rules' own numbers bare, such as three extensions of two counts, as a check on
// the constants that the code uses. It always calls the length of a count `ticks_per_count`.
import math { pi }
import ./body { Body, Motion }
import ./contacts { bearing_contacts }
import ./critics { Critics, Review }
import ./deliveries { Change, Deliveries }
import ./drums { Drum, Kilograms, last_count, row_reach }
import ./furniture { Furniture, delivery }
import ./geometry { Point, point }
import ./jolt { Beat, is_spared }
import ./lowering { set_down }
import ./pile { Pile, is_unchanged, is_undisturbed }
import ./ticks { ticks_per_count, ticks_per_second }
import ./weighing { standing_height, weigh }

part specs/show

// This long before a beat, the drummers can be heard winding up for it.
pub const wind_up_ticks = ticks_per_count / 2

// The flash catches the tower near the top of its leap, and holds it there while the paper is read.
const finale_tick = last_count * ticks_per_count
const flash_tick = finale_tick + ticks_per_second * 3 / 10
const thaw_tick = flash_tick + 5 * ticks_per_second

// A tower that's still rocking by now is measured as it stands.
const last_tick = thaw_tick + 15 * ticks_per_second

const hop_ticks = ticks_per_count * 3 / 4

// A rehearsal has no deadlines, no lost property and no critics.
pub table ShowKind | title: Str {
  opening_night    | "Opening night"
  rehearsal        | "Rehearsal"
}

pub type Phase = ready | building | leaping | frozen | falling | over

// Where the player holds the next piece, and by how many quarters it's been turned clockwise.
pub data Hold { at: Point, turns: Int = 0 }

// Something that the audience should hear or see at this moment.
pub type Cue =
  | wind_up(Beat)
  | beat(Beat)
  | knock(Furniture)
  | crash
  | flash
  | curtain
  | hand(Change)

pub type Show {
  pub readonly seed: Int,
  pub readonly kind: ShowKind,
  pub readonly pile: Pile = Pile(),
  pub readonly ticks: Int = 0,
  pub readonly deliveries: Deliveries,
  pub readonly critics: Critics = Critics(),
  pub readonly last_beat: Beat = Beat {},
  // These two are what the gauges show. Heights are in centimeters.
  pub readonly loads: [Kilograms; 5] = [0; 5],
  pub readonly height: Int = 0,
  pub readonly height_at_sixty: Int = 0,
  is_over: Bool = false,
}
  claim @ticks >= 0
  // A show can't end while a beat is still to come.
  claim if @is_over { @ticks > thaw_tick }
  // Until an opening night's count starts, there's only the first piece.
  claim if @kind is :opening_night and @pile.bodies.is_empty() {
    @ticks == 0 and @deliveries.waiting.size <= 1
  }
  claim if @kind is :opening_night and not @pile.bodies.is_empty() {
    @deliveries.is_on_schedule(@ticks)
  }

pub fn Show.new(seed: Int, kind: ShowKind = :rehearsal) -> Show {
  Show.with_order(delivery(seed), kind, seed: seed)
}

pub fn Show.with_order(order: [Furniture], kind: ShowKind, seed: Int = 0) -> Show {
  claim result.kind == kind and result.deliveries.pieces.map(piece => piece.kind) == order
  claim result.critics.is_up_to(result.count())
  claim if kind is :opening_night { result.deliveries.extensions_left == 3 }

  deliveries = match kind {
    :opening_night => Deliveries.one_by_one(order)
    :rehearsal => Deliveries.all_at_once(order)
  }

  Show { seed, kind, deliveries }
}

pub fn Show.count(self) -> Int { min(@ticks / ticks_per_count, last_count) }

// The count and its fraction, which stand still during the flash.
pub fn Show.time(self) -> F64 {
  F64(min(@ticks, flash_tick) + max(@ticks - thaw_tick, 0)) / F64(ticks_per_count)
}

pub fn Show.ticks_to_beat(self) -> Int { ticks_per_count - @ticks % ticks_per_count }

// The strike that the drummers are winding up for, if there is one.
pub fn Show.coming_strike(self) -> Beat? {
  beat = Beat { count: @count() + 1, loads: @loads }
  if @ticks_to_beat() > wind_up_ticks or beat.is_silent() { none } else { beat }
}

pub fn Show.phase(self) -> Phase {
  if @is_over { return :over }
  if @pile.bodies.is_empty() { return :ready }
  if @ticks < finale_tick { return :building }
  if @ticks < flash_tick { return :leaping }
  if @ticks < thaw_tick { :frozen } else { :falling }
}

pub fn Show.next_review(self) -> Review? {
  if @kind is :opening_night { @critics.next_review() } else { none }
}

pub fn Show.in_hand(self) -> Furniture? {
  if @ticks >= finale_tick { return none }
  @deliveries.in_hand(@ticks)?.piece.kind
}

// Whether one of an opening night's pieces has come to hand on this very tick.
pub spec fn Show.is_handing_over(self) -> Bool {
  @kind is :opening_night and @in_hand() is not none and @deliveries.hand_tick == @ticks
}

// Until the piece in hand is withdrawn, if it ever will be.
pub fn Show.ticks_left(self) -> Int? { (try @deliveries.in_hand(@ticks)?.deadline) - @ticks }

// The piece in hand, where it's held. It can't be carried past the ends of the row.
pub fn Show.held(self, hold: Hold) -> Body? {
  at = point(hold.at.x.clamp(-row_reach, row_reach), hold.at.y)
  Body(try @in_hand(), at, angle: -F64(hold.turns) * pi / 2.0)
}

// The piece in hand, where it would be set down.
pub fn Show.landing(self, hold: Hold) -> Body? { set_down(try @held(hold), @pile.bodies) }

// Sets down the piece in hand, if there is one. The first piece starts the count.
pub fn Show.place(edit self, hold: Hold) {
  // The piece arrives without any motion, and nothing that was there is moved.
  claim every index, body in old @pile.bodies { identical(@pile.bodies[index], body) }
  claim every body in @pile.bodies[old @pile.bodies.size..] { identical(body.motion, Motion {}) }
  claim if old @ticks >= finale_tick { identical(self, old self) }

  // It's never refused while there's a piece in hand, and it can't move the count or end the show.
  claim @pile.bodies.size == old @pile.bodies.size + (if old @in_hand() is none { 0 } else { 1 })
  claim @ticks == old @ticks and @is_over == old @is_over
  claim @kind == old @kind
    and @critics == old @critics
    and @deliveries.pieces == old @deliveries.pieces
  claim @deliveries.extensions_left == old @deliveries.extensions_left

  body = @landing(hold) else return
  @deliveries.set_down(@ticks, @pile.bodies.size)
  @pile.add(body)
}

pub fn Show.can_extend(self) -> Bool {
  // Once an opening night's count has started, it's refused for no reason but these.
  claim if @kind is :opening_night and not @pile.bodies.is_empty() {
    result
      == (@deliveries.extensions_left > 0
        and @ticks_left() is some(left)
        and @deliveries.has_room_for(@ticks + left + 2 * ticks_per_count, @ticks))
  }

  @kind is :opening_night and @deliveries.can_extend(@ticks)
}

// A press of More time.
pub fn Show.extend(edit self) {
  // It never touches the furniture, the count, the beats or the critics.
  claim identical(self, Show { ..old self, deliveries: @deliveries })
  claim if not old @can_extend() { identical(self, old self) }
  claim if old @can_extend() {
    @kind is :opening_night
      and @in_hand() == old @in_hand()
      and old @ticks_left() is some(left)
      and @ticks_left() == left + 2 * ticks_per_count
      and @deliveries.extensions_left == old @deliveries.extensions_left - 1
  }

  if @can_extend() { @deliveries.extend(@ticks) }
}

// Moves the show on by one tick, and returns what there is to see and hear.
pub fn Show.tick(edit self) -> List<Cue> {
  // specs/show.stet spells these out: the beats, the furniture, the deliveries and the marks.
  claim keeps_the_count(old self, self, result)
  claim announces_each_strike(old self, self, result)
  claim announces_nothing_else(self, result)

  claim jolts_only_by_its_beat(old self, self, result)
  claim leaves_a_still_pile_alone(old self, self)
  claim leaves_each_resting_stack_alone(old self, self)

  claim keeps_the_pieces(old self, self)
  claim hands_over_with_a_whole_count(old self, self, result)
  claim withdraws_just_on_the_deadline(old self, self, result)

  claim marks_what_is_standing(old self, self)
  claim keeps_the_marks(old self, self)
  claim scores_at_the_curtain(old self, self, result)

  phase = @phase()
  if phase is :ready | :over { return [] }
  @ticks += 1
  var cues = List<Cue>()
  if phase is not :frozen { cues = step_aloud(edit @pile) }

  // Only the deliveries hand a piece over, so the cues of the physics can be ruled out.
  prove not cues.has(:hand(:handover))
  if @kind is :opening_night {
    in_pit = @pile.bodies.map(body => body.is_in_pit())
    if @deliveries.advance(@ticks, in_pit) is some(change) { cues.push(:hand(change)) }
  }

  // Nothing below changes the hand. Settling the handover here spares the prover a long search.
  prove cues.has(:hand(:handover)) == @is_handing_over()
  if phase is :building { cues.append(@keep_time()) }
  if @ticks == flash_tick { cues.push(:flash) }
  if phase is :falling and (@pile.is_still() or @ticks >= last_tick) {
    @read_gauges()
    if @kind is :opening_night { @critics.read_score(@height) }
    @is_over = true
    cues.push(:curtain)
  }

  cues
}

// Does whatever is due at this point in the count.
fn Show.keep_time(edit self) -> List<Cue> {
  into_count = @ticks % ticks_per_count

  // The gauges hold steady just after a beat, while the furniture is in the air.
  is_hopping = into_count > 0 and into_count < hop_ticks and not @last_beat.is_silent()
  if into_count % 12 == 0 and (not is_hopping or @pile.is_still()) { @read_gauges() }

  if into_count == ticks_per_count - wind_up_ticks {
    return [:wind_up(Beat { count: @count() + 1, loads: @loads })]
  }

  if into_count != 0 { return [] }
  if @kind is :opening_night { @critics.read(@count(), @height) }
  if @ticks == finale_tick { @height_at_sixty = @height }
  @last_beat = Beat { count: @count(), loads: @loads }
  @pile.jolt(@last_beat)
  [:beat(@last_beat)]
}

fn Show.read_gauges(edit self) {
  @loads = weigh(@pile.bodies)
  @height = standing_height(@pile.bodies)
}

// Steps the pile, and reports the pieces that stopped suddenly or reached the orchestra pit.
fn step_aloud(edit pile: Pile) -> List<Cue> {
  before = pile.bodies.map(body => (body.motion.velocity, body.is_in_pit()))
  pile.step()
  var cues = List<Cue>()
  for index, body in pile.bodies {
    (velocity, was_in_pit) = before[index]
    if (body.motion.velocity - velocity).length() > 1.2 { cues.push(:knock(body.kind)) }
    if body.is_in_pit() and not was_in_pit { cues.push(:crash) }
  }

  cues
}
