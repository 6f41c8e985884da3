import test_tabs { wait }
import ./helpers { click_at, take_stage }

type QuietSpeaker {}

QuietSpeaker is Speaker {
  fn switch_on(self) {}
  fn play(self, _note: Note) {}
}

with test_tabs, Speaker = QuietSpeaker {}

// The two-drum is the only thing that's heard from the far left.
fn heard_on_left() -> List<Note> {
  Speaker.play.calls.map(call => call.args.note).filter(note => note.pan < -0.6)
}

test "a drum is heard winding up, and then striking with the weight that's on it" {
  tab = take_stage()
  click_at(tab, 1.0, 3.0)
  wait(1200ms)
  click_at(tab, -2.0, 3.0)
  expect heard_on_left().is_empty()
  wait(500ms)
  expect heard_on_left().map(note => note.attack) == [0.5, 0.5]
  wait(500ms)

  // The piano's 110 kg leave the drum 120/230 of its life.
  expect heard_on_left()[2].volume.is_near(0.2 + 0.4 * 120.0 / 230.0, 0.001)
}

test "muting silences the band, and is remembered" {
  tab = take_stage()
  tab.click("Mute")
  tab.press("space")
  wait(2500ms)
  expect Speaker.play.calls.is_empty() and tab.is_visible("12 pieces to go")
  tab.reload()
  expect tab.is_visible("Unmute")
}
