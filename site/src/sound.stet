// Asks the browser for sound, and pauses the show or repeats a wind-up as that comes and goes.
import ./play
import ./rules/conductor { longest_frame_ms }
import ./rules/hearing { Hearing }
import ./saved
import ./speaker { Speaker }

var hearing = Hearing()

// Call this before starting or resuming a show. It first notices any earlier loss, which would
// otherwise pause that show.
pub fn switch_on() {
  _ = follow()
  Speaker.switch_on()
}

pub fn toggle_mute() {
  _ = follow()
  if saved.is_muted { Speaker.switch_on() }
  saved.toggle_sound()
}

// Listens to a frame that took this long, and returns whether the sound was steady through it.
pub fn listen(ms: Size) -> Bool {
  is_steady = follow()
  if is_steady and play.is_running { @hearing.play_for(min(ms, longest_frame_ms)) }
  is_steady
}

// Notices what the browser has done to the sound, and returns whether that's unchanged.
fn follow() -> Bool {
  stretch = Speaker.stretch()
  if stretch == @hearing.stretch { return true }
  is_wanted = play.is_running and not saved.is_muted
  if @hearing.notice(stretch, is_wanted) { play.pause() }
  if stretch is not none and is_wanted { play.interrupt() }
  false
}
