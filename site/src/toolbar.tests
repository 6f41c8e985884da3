import test_tabs { BrowserTab, becomes_true, css, wait }
import ./helpers {
  has_extensions_left, is_holding, more_time, open_night_until, take_stage, text_of,
}

with test_tabs

// On a phone, taps the table down in the middle, which leaves the piano in hand at 1.5.
fn night_on_a_phone() -> BrowserTab {
  tab = take_stage(kind: "Opening night")
  tab.resize(390, 800)
  wait(100ms)
  tab.finger_down(css(".stage"), 195.0, 200.0)
  tab.finger_up()
  wait(1500ms)
  tab
}

fn begin_drag(tab: BrowserTab) {
  tab.finger_down(css(".stage"), 150.0, 200.0)
  tab.finger_move(css(".stage"), 195.0, 200.0)
}

fn height_on_letting_go(tab: BrowserTab) -> Text {
  tab.finger_up()
  wait(300ms)
  text_of(tab, ".height")
}

fn tap_with_second_finger(tab: BrowserTab, button: Str) {
  tab.finger_down(button, 20.0, 10.0, finger: 2)
  tab.finger_up(finger: 2)
}

fn slide_second_finger_off(tab: BrowserTab, button: Str) {
  tab.finger_down(button, 20.0, 10.0, finger: 2)
  tab.finger_move(button, 20.0, -80.0, finger: 2)
  tab.finger_up(finger: 2)
}

test "a second finger turns the piece that the first is dragging" {
  set_time_limit(120s)
  tab = night_on_a_phone()
  begin_drag(tab)
  tap_with_second_finger(tab, "Turn")
  expect height_on_letting_go(tab) == "2.29 m"
}

test "a second finger that slides off Turn turns nothing" {
  set_time_limit(120s)
  tab = night_on_a_phone()
  begin_drag(tab)
  slide_second_finger_off(tab, "Turn")
  expect height_on_letting_go(tab) == "2.00 m"
}

test "one finger's tap on Turn turns the piece just once" {
  set_time_limit(120s)
  tab = night_on_a_phone()
  tab.tap("Turn")
  begin_drag(tab)
  expect height_on_letting_go(tab) == "2.29 m"
}

test "a second finger can press More time while the first drags the piece" {
  set_time_limit(120s)
  tab = open_night_until(6200ms)
  tab.finger_down(css(".stage"), 600.0, 200.0)
  wait(300ms)
  tap_with_second_finger(tab, more_time())
  expect has_extensions_left(tab, 2) and is_holding(tab, "piano")
  wait(2s)
  expect height_on_letting_go(tab) == "2.00 m" and tab.is_visible("Nothing is lost.")
}

test "each tap on More time spends one, and a finger that slides off the button spends none" {
  set_time_limit(120s)
  tab = open_night_until(1500ms)
  tab.finger_down(css(".stage"), 600.0, 200.0)
  slide_second_finger_off(tab, more_time())
  tab.cancel_touch()
  expect has_extensions_left(tab, 3)
  tab.tap(more_time())
  expect has_extensions_left(tab, 2)
  tab.tap(more_time())
  expect has_extensions_left(tab, 1) and tab.is_visible("9.5 counts left")
}

test "a drag carries on while a second finger presses Hurry, Mute and More time" {
  set_time_limit(120s)
  tab = night_on_a_phone()
  begin_drag(tab)
  tap_with_second_finger(tab, "Hurry")
  expect tab.attribute("Hurry", "aria-pressed") == "true"
  tap_with_second_finger(tab, "Mute")
  expect tab.is_visible("Unmute")
  tap_with_second_finger(tab, more_time())
  expect has_extensions_left(tab, 2) and height_on_letting_go(tab) == "2.00 m"
}

test "a second finger's Pause ends the drag, and lifting the first presses nothing on the card" {
  set_time_limit(120s)
  tab = night_on_a_phone()
  begin_drag(tab)
  wait(1s)
  tap_with_second_finger(tab, "Pause")
  expect tab.is_visible("Carry on")
  tab.finger_move("Playbill", 20.0, 10.0)
  tab.finger_up()
  wait(1s)
  expect tab.is_visible("The band is holding at 2.")
  tab.tap("Carry on")
  expect tab.is_visible("4.5 counts left")
  wait(100ms)
  expect text_of(tab, ".height") == "0.85 m"
  begin_drag(tab)
  expect height_on_letting_go(tab) == "2.00 m"
}

type Press = click | tap | second_finger | first_of_two | slide_off

// Presses the button at this place in the row. Any drag is then interrupted, with the piece in
// hand.
fn press_button(tab: BrowserTab, place: Int, press: Press) {
  box = tab.bounding_boxes(css(".toolbar button"))[place]
  (hall, x, y) = (css(".hall"), box.x + 20.0, box.y + 10.0)
  if press is :click {
    tab.point_at(hall, x, y)
    tab.pointer_down()
    tab.pointer_up()
  } else {
    if press is :second_finger | :slide_off { begin_drag(tab) }
    tab.finger_down(hall, x, y, finger: 2)
    if press is :first_of_two { begin_drag(tab) }
    if press is :slide_off { tab.finger_move(hall, x, y - 90.0, finger: 2) }
    tab.finger_up(finger: 2)
    if press is not :tap { tab.cancel_touch() }
  }

  wait(300ms)
}

fn row(tab: BrowserTab) -> Text { tab.screen().lines().last() else "" }

test "every button of the row acts once, however it's pressed, unless the finger slides off" {
  set_time_limit(4m)
  (tab, press) = (night_on_a_phone(), each(Press.all))
  acts = press is not :slide_off
  expect row(tab) == "[Turn] [More time 3 left] [Hurry] [Pause] [Mute]"

  // Pause goes last, since its card shuts off the rest.
  for place in [0, 1, 2, 4, 3] { press_button(tab, place, press) }
  expect tab.is_visible("Carry on") == acts
  if acts { tab.click("Carry on") }
  expect row(tab)
    == if acts {
      "[Turn] [More time 2 left] [Hurry, on] [Pause] [Unmute]"
    } else {
      "[Turn] [More time 3 left] [Hurry] [Pause] [Mute]"
    }

  // The gauge holds steady while the table hops.
  tab.press("space")
  expect becomes_true(1s, () => text_of(tab, ".height") != "0.85 m")
  expect text_of(tab, ".height") == if acts { "2.29 m" } else { "2.00 m" }
}

test "a greyed-out button does nothing, however it's pressed" {
  set_time_limit(4m)
  (tab, press) = (take_stage(kind: "Opening night"), each(Press.all))
  tab.resize(390, 800)
  for place in [1, 2] { press_button(tab, place, press) }
  tab.press("space")
  press_button(tab, 0, press)
  wait(1200ms)
  expect row(tab) == "[Turn] [More time 3 left] [Hurry] [Pause] [Mute]"
  begin_drag(tab)
  expect height_on_letting_go(tab) == "2.00 m"
}
