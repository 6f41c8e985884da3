import test_tabs { BrowserTab, css, wait }
import ./helpers { has_furniture_at, open_night_until, take_stage, text_of }

with test_tabs

test "the arrows carry the piece, and Space sets it down" {
  tab = take_stage()
  tab.key_down("right")
  wait(700ms)
  tab.key_up("right")
  wait(500ms)
  tab.press("space")
  wait(500ms)
  expect has_furniture_at(tab, 1.6) and not has_furniture_at(tab, 0.0)
}

test "Space sets the piece down after a pause" {
  tab = take_stage()
  tab.click("Pause")
  tab.click("Carry on")
  tab.press("space")
  expect tab.is_disabled("Turn") and not tab.is_visible("Carry on")
}

test "Space sets the piece down after a click on the placards above the stage" {
  tab = take_stage()
  tab.resize(700, 705)
  tab.point_at(css(".hall"), 100.0, 20.0)
  tab.pointer_down()
  tab.pointer_up()
  tab.press("space")
  expect tab.is_visible("12 pieces to go")
}

test "every key of the game works while nothing has the focus" {
  tab = take_stage()

  // This is the gap between two of the toolbar's buttons.
  pause = tab.bounding_box("Pause")
  tab.point_at(css(".hall"), pause.x - 2.0, pause.y + 10.0)
  tab.pointer_down()
  tab.pointer_up()
  expect not tab.is_focused(css(".stage"))

  // The table goes on its end, far enough to the right to be on the five-drum.
  for key in ["r"] + List.filled(12, "right") + [each("space", "enter")] { tab.press(key) }
  wait(150ms)
  expect text_of(tab, ".height").starts_with("1.8")
  expect not text_of(tab, ".loads li").contains("Drum 5: 0 kg")
  tab.press("h")
  expect tab.attribute("Hurry", "aria-pressed") == "true"
  tab.press("p")
  expect tab.is_visible("Carry on")
}

test "a button that has the focus keeps Space and Enter for itself" {
  tab = take_stage()
  tab.press_in("Mute", each("space", "enter"))
  expect tab.is_visible("Unmute") and tab.is_visible("13 pieces to go")
}

fn hold_key(tab: BrowserTab, key: Str) {
  tab.key_down(key)
  for _ in 0..4 {
    wait(500ms)
    tab.key_repeat(key)
  }

  tab.key_up(key)
}

fn is_paused_at_three(tab: BrowserTab) -> Bool {
  tab.is_visible("The band is holding at 3.") and text_of(tab, ".time-left") == "4.0 counts left"
}

test "a held Escape or P is one press, and Control-P is none" {
  set_time_limit(120s)
  (tab, key) = (open_night_until(3s), each("escape", "p"))
  hold_key(tab, key)
  wait(5s)
  expect is_paused_at_three(tab)
  tab.press("ctrl+p")
  wait(500ms)
  expect is_paused_at_three(tab)
  hold_key(tab, key)
  expect not tab.is_visible("Carry on") and text_of(tab, ".time-left") == "2.0 counts left"
}

const keys = ["escape", "p", "enter", "space", "r", "h", "t"]

test "no key's repeats do anything, whichever button has the focus" {
  set_time_limit(4m)
  tab = open_night_until(1500ms)
  focus = each(css(".stage"), "Pause", "Mute", "Carry on", "Start over", "Playbill")
  for key in keys {
    if tab.is_visible("Opening night") { tab.click("Opening night") }
    is_on_card = focus is "Carry on" | "Start over" | "Playbill"
    if tab.is_visible("Carry on") != is_on_card { tab.press("p") }
    if tab.is_visible("Unmute") and not is_on_card { tab.click("Unmute") }
    tab.focus(focus)
    tab.key_down(key)
    pressed = tab.screen()
    for _ in 0..2 {
      tab.key_repeat(key)
      expect (key, tab.screen()) == (key, pressed)
    }

    tab.key_up(key)
  }
}

test "a key that was already down doesn't end a pause" {
  set_time_limit(120s)
  tab = open_night_until(1500ms)
  for key in keys {
    if key is "escape" | "p" { tab.press("p") }
    tab.key_down(key)
    tab.click("Pause")
    tab.key_repeat(key)
    tab.key_up(key)
    expect (key, tab.is_visible("Carry on")) == (key, true)
    tab.click("Carry on")
  }
}

test "with Control, Command or Alt, neither P nor Escape begins or ends a pause" {
  set_time_limit(120s)
  tab = open_night_until(1500ms)
  for is_paused in [false, true] {
    for chord in ["ctrl", "meta", "alt"].flat_map(held => ["{held}+p", "{held}+escape"]) {
      tab.press(chord)
      expect (chord, tab.is_visible("Carry on")) == (chord, is_paused)
    }

    tab.press("shift+p")
  }

  expect not tab.is_visible("Carry on")
}
