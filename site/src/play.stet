// The state of the game, and everything that can change it.
import ./camera { Camera }
import ./hand { Hand }
import ./rules/conductor { Conductor, seconds_played, seconds_to_strike }
import ./rules/geometry { Point }
import ./rules/show { Cue, Show, ShowKind }
import ./rules/ticks { ticks_per_second }
import ./saved
import ./speaker { Speaker }
import ./voices { notes_for }

// A hurried band plays this many times as fast, but always takes the last three counts slowly.
const hurried_tempo = 3
const last_hurried_count = 56

pub type Mode = poster | playing | paused

pub var mode = Mode.poster
pub var show = Show(0)
var conductor = Conductor()
pub var hand = Hand()
var wants_hurry = false
pub var is_new_best = false

// The number itself means nothing. It changes as a piece is withdrawn, which calls off any drag.
pub var withdrawals = 0

pub live phase = @show.phase()
pub live is_opening_night = @show.kind == :opening_night
pub live has_deadlines = @is_opening_night and @phase == :building
pub live count = @show.count()
pub live is_under_way = @mode != :poster and @phase != :over
pub live is_running = @is_under_way and @mode == :playing
pub live has_piece = @mode == :playing and @show.in_hand() is not none
pub live can_extend = @mode == :playing and @show.can_extend()
pub live can_hurry = @phase == :building and @count <= last_hurried_count
pub live is_hurried = @wants_hurry and @can_hurry
live tick_rate = ticks_per_second * (if @is_hurried { hurried_tempo } else { 1 })

// A wind-up that's been sounded is no warning once the band has paused or changed its tempo, and
// one that was muted was never heard.
task repeat_wind_up {
  restart on @mode, @tick_rate, saved.is_muted

  interrupt()
}

// Has any wind-up that's under way given again.
pub fn interrupt() { @conductor.interrupt() }

pub fn start(kind: ShowKind) {
  @show = Show(Random.below(1_000_000), kind: kind)
  @conductor = Conductor()
  @hand = Hand()
  @wants_hurry = false
  @mode = :playing
}

pub fn return_to_playbill() {
  @show = Show(0)
  @mode = :poster
}

pub fn pause() {
  @hand.release_arrows()
  if @is_running { @mode = :paused }
}

pub fn resume() {
  if @mode == :paused { @mode = :playing }
}

pub fn toggle_hurry() {
  if @can_hurry { @wants_hurry = not @wants_hurry }
}

pub fn extend() {
  if @can_extend { @show.extend() }
}

pub fn aim(pixel: Point, camera: Camera) { @hand.follow(pixel, camera) }
pub fn stop_aiming() { @hand.stop_following() }
pub fn press_arrow(direction: Point) { @hand.press_arrow(direction) }
pub fn release_arrow(direction: Point) { @hand.release_arrow(direction) }

pub fn turn() {
  if @has_piece { @hand.turn() }
}

pub fn place() {
  if @mode != :playing { return }
  landing = @show.landing(@hand.hold()) else return
  @show.place(@hand.hold())
  sound(:knock(landing.kind))
  @hand.let_go(landing.position.y, max(landing.bounds.top, F64(@show.height) / 100.0))
}

// Plays a frame that took this long. The camera says where on the stage the pointer is.
pub fn advance(ms: Size, camera: Camera, is_sound_steady: Bool) {
  if not @is_running { return }
  @hand.advance(seconds_played(ms), camera)
  for cue in @conductor.advance(edit @show, ms, @tick_rate) {
    // If the sound has only just come back, a cue may have fallen due without it. A wind-up is for
    // what's still to come.
    if is_sound_steady or cue is :wind_up(_) { sound(cue) }
    match cue {
      :hand(:handover) => @wants_hurry = false
      :hand(:withdrawal) => {
        @hand.give_up()
        @withdrawals += 1
      }
      :curtain => @is_new_best = saved.note_score(@show)
      else => {}
    }
  }
}

fn sound(cue: Cue) {
  if saved.is_muted { return }
  for note in notes_for(cue, seconds_to_strike(@show, @tick_rate)) { Speaker.play(note) }
}
