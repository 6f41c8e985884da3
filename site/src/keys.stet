// The keys that play the game.
import ./play
import ./rules/geometry { Point, point }

table direction_of(key: Str) -> Point? {
  "ArrowLeft"  => point(-1.0, 0.0)
  "ArrowRight" => point(1.0, 0.0)
  "ArrowUp"    => point(0.0, 1.0)
  "ArrowDown"  => point(0.0, -1.0)
  else         => none
}

// These two keys also press a button, so they count only if the focus is on the stage or nowhere.
pub fn set_down(event: KeyEvent) {
  if event.target_is_self and event.key is " " | "Enter" and not event.repeat { play.place() }
}

pub fn press(event: KeyEvent) {
  set_down(event)
  if not play.is_running or event.ctrl or event.meta or event.alt { return }
  match event.key {
    "r" | "R" => if not event.repeat { play.turn() }
    "h" | "H" => if not event.repeat { play.toggle_hurry() }
    "t" | "T" if play.is_opening_night => if not event.repeat { play.extend() }
    "p" | "P" | "Escape" => if not event.repeat { play.pause() }
    else => play.press_arrow(direction_of(event.key) else return)
  }

  event.prevent_default()
}

pub fn release(event: KeyEvent) {
  if direction_of(event.key) is some(direction) { play.release_arrow(direction) }
}
