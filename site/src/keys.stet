// The keys that play the game.
import ./play
import ./rules/geometry { Point, point }

table direction_of(key: Str) -> Point? {
  "ArrowLeft"  => point(-1.0, 0.0)
  "ArrowRight" => point(1.0, 0.0)
  "ArrowUp"    => point(0.0, 1.0)
  "ArrowDown"  => point(0.0, -1.0)
  else         => none
}

// These two keys also press a button, so they count only if the focus is on the stage or nowhere.
pub fn set_down(event: KeyEvent) {
  if event.target_is_self and event.key is " " | "Enter" and not event.repeat { play.place() }
}

fn is_chord(event: KeyEvent) -> Bool { event.ctrl or event.meta or event.alt }

// The browser would take each repeat for a press of the button that has the focus by then.
fn ignore_repeat(event: KeyEvent) {
  if event.repeat and event.key is " " | "Enter" { event.prevent_default() }
}

pub fn press(event: KeyEvent) {
  ignore_repeat(event)
  set_down(event)
  if not play.is_running or is_chord(event) { return }
  match event.key {
    "r" | "R" => if not event.repeat { play.turn() }
    "h" | "H" => if not event.repeat { play.toggle_hurry() }
    "t" | "T" if play.is_opening_night => if not event.repeat { play.extend() }
    "p" | "P" | "Escape" => if not event.repeat { play.pause() }
    else => play.press_arrow(direction_of(event.key) else return)
  }

  event.prevent_default()
}

// Keys don't leave the Interval card, so it has this for `press`. Returns whether to carry on.
pub fn press_on_card(event: KeyEvent) -> Bool {
  ignore_repeat(event)

  // The browser would close the card on any Escape, even a repeat of the one that opened it.
  if event.key == "Escape" { event.prevent_default() }
  event.key is "p" | "P" | "Escape" and not event.repeat and not is_chord(event)
}

pub fn release(event: KeyEvent) {
  if direction_of(event.key) is some(direction) { play.release_arrow(direction) }
}
