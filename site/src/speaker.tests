import test_tabs { css, wait }
import ./helpers { click_at, take_stage }

type QuietSpeaker {}

QuietSpeaker is Speaker {
  fn switch_on(self) {}
  fn stretch(self) -> Int? { 0 }
  fn play(self, _note: Note) {}
}

with test_tabs, Speaker = QuietSpeaker {}

// The two-drum is the only thing that's heard from the far left.
fn heard_on_left() -> List<Note> {
  Speaker.play.calls.map(call => call.args.note).filter(note => note.pan < -0.6)
}

test "a drum is heard winding up, and then striking with the weight that's on it" {
  tab = take_stage()
  click_at(tab, 1.0, 3.0)
  wait(1200ms)
  click_at(tab, -2.25, 3.0)
  expect heard_on_left().is_empty()
  wait(500ms)
  expect heard_on_left().map(note => note.attack) == [0.5, 0.5]
  wait(500ms)

  // The piano's 110 kg leave the drum 120/230 of its life.
  expect heard_on_left()[2].volume.is_near(0.2 + 0.4 * 120.0 / 230.0, 0.001)
}

test "muting silences the band, and is remembered" {
  tab = take_stage()
  tab.click("Mute")
  tab.press("space")
  wait(2500ms)
  expect Speaker.play.calls.is_empty() and tab.is_visible("12 pieces to go")
  tab.reload()
  expect tab.is_visible("Unmute")
}

// A wind-up swells, where a strike is sudden.
fn is_wind_up(note: Note) -> Bool { note.attack > 0.1 }

type Interruption = pause | hidden_tab | stall | unmuting | change_of_tempo

test "a strike is heard approaching again if its wind-up was cut off" {
  set_time_limit(120s)
  interruption = each(Interruption.all)
  tab = take_stage()
  if interruption is :unmuting { tab.click("Mute") }

  // Frames fall on a grid, so this stops on a whole second of the page's, where a stall is longest.
  wait(400ms)
  click_at(tab, 1.0, 3.0)
  wait(1900ms)
  earlier = heard_on_left().size
  match interruption {
    :pause => {
      tab.press("p")
      wait(2s)
      tab.click("Carry on")
    }
    :hidden_tab => {
      tab.hide()
      wait(2s)
      tab.show()
      tab.click("Carry on")
    }
    :stall => {
      tab.set_frame_rate(1)
      wait(950ms)
      tab.set_frame_rate(10)
    }
    :unmuting => tab.click("Unmute")
    :change_of_tempo => tab.click("Hurry")
  }

  // A wind-up is two notes, and a strike is three.
  wait(120ms)
  expect heard_on_left()[earlier..].map(is_wind_up) == [true, true]
  wait(300ms)
  expect heard_on_left()[earlier..].map(is_wind_up) == [true, true, false, false, false]
}

test "no slow frame of a hurried band holds both a wind-up and its strike" {
  set_time_limit(120s)
  tab = take_stage()
  click_at(tab, 1.0, 3.0)
  wait(300ms)
  tab.click("Hurry")
  tab.set_frame_rate(4)
  for _ in 0..12 {
    earlier = heard_on_left().size
    wait(250ms)
    notes = heard_on_left()[earlier..].map(is_wind_up)
    expect not (notes.has(true) and notes.has(false))
  }

  expect heard_on_left().count(note => not is_wind_up(note)) == 4 * 3
}

test "an arrival and a withdrawal make no sound" {
  set_time_limit(120s)
  tab = take_stage(kind: "Opening night")
  click_at(tab, 0.0, 3.0)
  wait(6800ms)
  earlier = Speaker.play.calls.size
  expect earlier > 0 and tab.is_visible("Nothing is lost.")
  wait(600ms)
  expect Speaker.play.calls.size == earlier and not tab.is_visible("Nothing is lost.")
}

test "More time makes no sound, and doesn't have a wind-up given again" {
  set_time_limit(120s)
  tab = take_stage(kind: "Opening night")
  click_at(tab, 0.0, 3.0)
  wait(1600ms)
  earlier = Speaker.play.calls.size
  tab.press("t")
  tab.click(css(".more-time"))
  wait(300ms)
  expect earlier > 0 and Speaker.play.calls.size == earlier and tab.is_visible("9.1 counts left")
}
