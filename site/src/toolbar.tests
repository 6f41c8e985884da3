import test_tabs { BrowserTab, becomes_true, css, wait }
import ./helpers { click_at, is_holding, open_night_until, take_stage, text_of }

with test_tabs

fn more_time() -> Text { css(".more-time") }

fn shows(tab: BrowserTab, remaining: Int) -> Bool {
  text_of(tab, ".more-time") == "More time {remaining} left"
}

test "More time, case 1: T adds two counts at once, and the next piece keeps its deadline" {
  set_time_limit(120s)
  tab = open_night_until(5s)
  expect tab.is_visible("2.0 counts left") and shows(tab, 3)
  tab.press("t")
  expect tab.is_visible("4.0 counts left") and shows(tab, 2)
  wait(3900ms)
  expect is_holding(tab, "piano")
  wait(100ms)
  expect text_of(tab, ".lost-property li") == "piano"
  wait(1s)
  expect is_holding(tab, "trunk") and tab.is_visible("3.0 counts left")
}

test "More time, case 2: two clicks go to one piece, and a third would rob the next" {
  set_time_limit(120s)
  tab = open_night_until(3s)
  tab.double_click(more_time())
  expect tab.is_visible("8.0 counts left") and shows(tab, 1) and tab.is_disabled(more_time())
  tab.press("t")
  expect tab.is_visible("8.0 counts left") and shows(tab, 1)
  wait(6500ms)
  tab.press("space")
  wait(1s)
  expect is_holding(tab, "trunk") and tab.is_visible("2.5 counts left")
}

test "More time, case 4: there's no fourth, until Start over or an encore" {
  set_time_limit(4m)
  tab = open_night_until(1s)
  tab.set_frame_rate(4)

  // The pieces that arrive on 1, 23 and 31 are in hand from 1, 26 and 36.
  for time in [0s, 25500ms, 10s] {
    wait(time)
    tab.press("t")
  }

  // The one that arrived on 37 could otherwise have had more time.
  wait(4s)
  tab.press("t")
  expect shows(tab, 0) and tab.is_disabled(more_time()) and tab.is_visible("2.5 counts left")
  if each(true, false) {
    tab.press("p")
    tab.click("Start over")
  } else {
    wait(35s)
    tab.click("Encore")
  }

  expect shows(tab, 3)
}

test "More time, case 5: it isn't spent on the first piece, in a pause, or with an empty hand" {
  set_time_limit(120s)
  tab = take_stage(kind: "Opening night")
  expect tab.is_disabled(more_time())
  tab.press("t")
  click_at(tab, 0.0, 3.0)
  wait(2s)
  expect tab.is_enabled(more_time())
  tab.press("p")
  expect tab.attribute(more_time(), "disabled") is not none
  tab.press("t")
  tab.click("Carry on")
  wait(500ms)
  tab.press("space")
  wait(1500ms)
  expect tab.is_disabled(more_time())
  tab.press("t")
  wait(3s)
  expect shows(tab, 3) and is_holding(tab, "trunk") and tab.is_visible("6.0 counts left")
}

test "More time, case 5: a drag carries on past the old deadline" {
  set_time_limit(120s)
  tab = open_night_until(6200ms)
  tab.finger_down(css(".stage"), 600.0, 200.0)
  wait(300ms)
  tab.press("t")
  wait(2s)
  tab.finger_up()
  wait(300ms)
  expect text_of(tab, ".height") == "2.00 m" and tab.is_visible("Nothing is lost.")
}

test "More time leaves Hurry as it is, and a T that's held down is spent once" {
  set_time_limit(120s)
  tab = open_night_until(1500ms)
  is_hurried = each(true, false)
  if is_hurried { tab.press("h") }
  tab.key_down("t")
  tab.key_repeat("t")
  tab.key_up("t")
  wait(100ms)
  expect shows(tab, 2) and tab.attribute("Hurry", "aria-pressed") == "{is_hurried}"
}

test "More time, case 8: a rehearsal has no such button, and T changes nothing" {
  tab = take_stage()
  click_at(tab, 0.0, 3.0)
  wait(1500ms)
  before = tab.screen()
  tab.press("t")
  expect tab.screen() == before and text_of(tab, ".toolbar button") == "Turn, Hurry, Pause, Mute"
}

test "a second finger can press More time while the first drags the piece" {
  set_time_limit(120s)
  tab = open_night_until(6200ms)
  tab.finger_down(css(".stage"), 600.0, 200.0)
  wait(300ms)
  tab.finger_down(more_time(), 20.0, 10.0, finger: 2)
  tab.finger_up(finger: 2)
  expect shows(tab, 2) and is_holding(tab, "piano")
  wait(2s)
  tab.finger_up()
  wait(300ms)
  expect text_of(tab, ".height") == "2.00 m" and tab.is_visible("Nothing is lost.")
}

test "each tap spends one, and a finger that slides off the button spends none" {
  set_time_limit(120s)
  tab = open_night_until(1500ms)
  tab.finger_down(css(".stage"), 600.0, 200.0)
  tab.finger_down(more_time(), 20.0, 10.0, finger: 2)
  tab.finger_move(more_time(), 20.0, -80.0, finger: 2)
  tab.finger_up(finger: 2)
  tab.cancel_touch()
  expect shows(tab, 3)
  tab.tap(more_time())
  expect shows(tab, 2)
  tab.tap(more_time())
  expect shows(tab, 1) and tab.is_visible("9.5 counts left")
}

// On a phone, taps the table down in the middle, which leaves the piano in hand at 1.5.
fn night_on_a_phone() -> BrowserTab {
  tab = take_stage(kind: "Opening night")
  tab.resize(390, 800)
  wait(100ms)
  tab.finger_down(css(".stage"), 195.0, 200.0)
  tab.finger_up()
  wait(1500ms)
  tab
}

fn begin_drag(tab: BrowserTab) {
  tab.finger_down(css(".stage"), 150.0, 200.0)
  tab.finger_move(css(".stage"), 195.0, 200.0)
}

fn height_on_letting_go(tab: BrowserTab) -> Text {
  tab.finger_up()
  wait(300ms)
  text_of(tab, ".height")
}

fn tap_with_second_finger(tab: BrowserTab, button: Str) {
  tab.finger_down(button, 20.0, 10.0, finger: 2)
  tab.finger_up(finger: 2)
}

test "a second finger turns the piece that the first is dragging" {
  set_time_limit(120s)
  tab = night_on_a_phone()
  begin_drag(tab)
  tap_with_second_finger(tab, "Turn")
  expect height_on_letting_go(tab) == "2.29 m"
}

test "a second finger that slides off Turn turns nothing" {
  set_time_limit(120s)
  tab = night_on_a_phone()
  begin_drag(tab)
  tab.finger_down("Turn", 20.0, 10.0, finger: 2)
  tab.finger_move("Turn", 20.0, -80.0, finger: 2)
  tab.finger_up(finger: 2)
  expect height_on_letting_go(tab) == "2.00 m"
}

test "one finger's tap on Turn turns the piece just once" {
  set_time_limit(120s)
  tab = night_on_a_phone()
  tab.tap("Turn")
  begin_drag(tab)
  expect height_on_letting_go(tab) == "2.29 m"
}

test "a drag carries on while a second finger presses Hurry, Mute and More time" {
  set_time_limit(120s)
  tab = night_on_a_phone()
  begin_drag(tab)
  tap_with_second_finger(tab, "Hurry")
  expect tab.attribute("Hurry", "aria-pressed") == "true"
  tap_with_second_finger(tab, "Mute")
  expect tab.is_visible("Unmute")
  tap_with_second_finger(tab, more_time())
  expect shows(tab, 2) and height_on_letting_go(tab) == "2.00 m"
}

test "a second finger's Pause ends the drag, and lifting the first presses nothing on the card" {
  set_time_limit(120s)
  tab = night_on_a_phone()
  begin_drag(tab)
  wait(1s)
  tap_with_second_finger(tab, "Pause")
  expect tab.is_visible("Carry on")
  tab.finger_move("Playbill", 20.0, 10.0)
  tab.finger_up()
  wait(1s)
  expect tab.is_visible("The band is holding at 2.")
  tab.tap("Carry on")
  expect tab.is_visible("4.5 counts left")
  wait(100ms)
  expect text_of(tab, ".height") == "0.85 m"
  begin_drag(tab)
  expect height_on_letting_go(tab) == "2.00 m"
}

type Press = click | tap | second_finger | first_of_two | slide_off

// Presses the button at this place in the row. Any drag is then interrupted, with the piece in
// hand.
fn press_button(tab: BrowserTab, place: Int, press: Press) {
  box = tab.bounding_boxes(css(".toolbar button"))[place]
  (hall, x, y) = (css(".hall"), box.x + 20.0, box.y + 10.0)
  if press is :click {
    tab.point_at(hall, x, y)
    tab.pointer_down()
    tab.pointer_up()
  } else {
    if press is :second_finger | :slide_off { begin_drag(tab) }
    tab.finger_down(hall, x, y, finger: 2)
    if press is :first_of_two { begin_drag(tab) }
    if press is :slide_off { tab.finger_move(hall, x, y - 90.0, finger: 2) }
    tab.finger_up(finger: 2)
    if press is not :tap { tab.cancel_touch() }
  }

  wait(300ms)
}

fn row(tab: BrowserTab) -> Text { tab.screen().lines().last() else "" }

test "every button of the row acts once, however it's pressed, unless the finger slides off" {
  set_time_limit(4m)
  (tab, press) = (night_on_a_phone(), each(Press.all))
  acts = press is not :slide_off
  expect row(tab) == "[Turn] [More time 3 left] [Hurry] [Pause] [Mute]"

  // Pause goes last, since its card shuts off the rest.
  for place in [0, 1, 2, 4, 3] { press_button(tab, place, press) }
  expect tab.is_visible("Carry on") == acts
  if acts { tab.click("Carry on") }
  expect row(tab)
    == if acts {
      "[Turn] [More time 2 left] [Hurry, on] [Pause] [Unmute]"
    } else {
      "[Turn] [More time 3 left] [Hurry] [Pause] [Mute]"
    }

  // The gauge holds steady while the table hops.
  tab.press("space")
  expect becomes_true(1s, () => text_of(tab, ".height") != "0.85 m")
  expect text_of(tab, ".height") == if acts { "2.29 m" } else { "2.00 m" }
}

test "a greyed-out button does nothing, however it's pressed" {
  set_time_limit(4m)
  (tab, press) = (take_stage(kind: "Opening night"), each(Press.all))
  tab.resize(390, 800)
  for place in [1, 2] { press_button(tab, place, press) }
  tab.press("space")
  press_button(tab, 0, press)
  wait(1200ms)
  expect row(tab) == "[Turn] [More time 3 left] [Hurry] [Pause] [Mute]"
  begin_drag(tab)
  expect height_on_letting_go(tab) == "2.00 m"
}
