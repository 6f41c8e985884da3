// The keys that play the game. Each is heard just once: by the stage if that has the focus, by the
// Interval card if that's up, and otherwise by the hall.
import ./play
import ./rules/geometry { Point, point }

type Command = set_down | turn | hurry | more_time | pause | steer(Point)

table command_of(key: Str) -> Command? {
  " " or "Enter"         => :set_down
  "r" or "R"             => :turn
  "h" or "H"             => :hurry
  "t" or "T"             => :more_time
  "p" or "P" or "Escape" => :pause
  "ArrowLeft"            => :steer(point(-1.0, 0.0))
  "ArrowRight"           => :steer(point(1.0, 0.0))
  "ArrowUp"              => :steer(point(0.0, 1.0))
  "ArrowDown"            => :steer(point(0.0, -1.0))
  else                   => none
}

pub fn press_on_stage(event: KeyEvent) {
  event.stop_propagation()
  press_in_hall(event)
}

pub fn press_in_hall(event: KeyEvent) {
  command = command_of(event.key) else return
  is_press = take_press(command, event)
  if not is_for_game(command, event) { return }
  if command is not :set_down { event.prevent_default() }
  if is_press { obey(command) }
}

// Returns whether to carry on.
pub fn press_on_card(event: KeyEvent) -> Bool {
  // The browser would close the card on any Escape, even a repeat of the one that opened it.
  if event.key == "Escape" { event.prevent_default() }
  command = command_of(event.key) else return false
  take_press(command, event) and command is :pause and not is_chord(event)
}

pub fn release(event: KeyEvent) {
  if command_of(event.key) is some(:steer(direction)) { play.release_arrow(direction) }
}

// Returns whether this counts as a press. A held key is one press, unless it's an arrow.
fn take_press(command: Command, event: KeyEvent) -> Bool {
  if not event.repeat { return true }

  // The browser would take each repeat of Space or Enter for a press of the button with the focus.
  if command is :set_down { event.prevent_default() }
  command is :steer(_)
}

// Any other key is left to the browser. Space and Enter also press a button, so they're the game's
// only if the focus is on the stage or nowhere.
fn is_for_game(command: Command, event: KeyEvent) -> Bool {
  match command {
    :set_down => event.target_is_self
    :more_time if not play.is_opening_night => false
    else => play.is_running and not is_chord(event)
  }
}

fn is_chord(event: KeyEvent) -> Bool { event.ctrl or event.meta or event.alt }

fn obey(command: Command) {
  match command {
    :set_down => play.place()
    :turn => play.turn()
    :hurry => play.toggle_hurry()
    :more_time => play.extend()
    :pause => play.pause()
    :steer(direction) => play.press_arrow(direction)
  }
}
