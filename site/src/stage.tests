import test_tabs { BrowserTab, css, wait }
import ./helpers {
  aim_at, click_at, color_at, is_holding, open_hall, open_night_until, take_stage, text_of,
}

with test_tabs

// The backdrop is a dark green, and nothing that arrives first is.
fn has_furniture_at(tab: BrowserTab, x: F64) -> Bool {
  [0.25, 0.81].any(y => {
    color = color_at(tab, x, y)
    color.r > color.g or color.b > 150
  })
}

test "a click sets the piece down under the pointer, and the next comes a count later" {
  tab = take_stage()
  click_at(tab, -1.5, 3.0)
  aim_at(tab, 0.0, 3.0)
  wait(500ms)
  expect has_furniture_at(tab, -1.4) and not has_furniture_at(tab, 1.4)
  expect tab.is_disabled("Turn")
  wait(700ms)
  expect tab.is_enabled("Turn")
}

test "the arrows carry the piece, and Space sets it down" {
  tab = take_stage()
  tab.key_down("right")
  wait(700ms)
  tab.key_up("right")
  wait(500ms)
  tab.press("space")
  wait(500ms)
  expect has_furniture_at(tab, 1.6) and not has_furniture_at(tab, 0.0)
}

test "a finger sets the piece down when it's lifted, but not if it's interrupted" {
  tab = take_stage()
  tab.finger_down(css(".stage"), 450.0, 200.0)
  tab.cancel_touch()
  expect tab.is_enabled("Turn")
  tab.finger_down(css(".stage"), 450.0, 200.0)
  tab.finger_move(css(".stage"), 750.0, 200.0)

  // A second finger neither moves the piece nor drops it.
  tab.finger_down(css(".stage"), 450.0, 200.0, finger: 2)
  tab.finger_up(finger: 2)
  expect tab.is_enabled("Turn")
  tab.finger_up()
  wait(500ms)
  expect has_furniture_at(tab, 1.6) and not has_furniture_at(tab, -1.4)
}

test "turning doesn't set the piece down, and Space still does afterward" {
  tab = take_stage()
  aim_at(tab, 0.0, 3.0)
  tab.right_click(css(".stage"))
  tab.click("Turn")
  expect tab.is_enabled("Turn")
  tab.press("space")
  expect tab.is_disabled("Turn")
}

test "Space sets the piece down after a pause" {
  tab = take_stage()
  tab.click("Pause")
  tab.click("Carry on")
  tab.press("space")
  expect tab.is_disabled("Turn") and not tab.is_visible("Carry on")
}

test "a double click on the playbill's button doesn't throw the first piece away" {
  tab = open_hall()
  tab.click("Rehearsal")
  wait(100ms)
  click_at(tab, -4.0, 0.4)
  expect tab.is_visible("13 pieces to go")
}

test "a pause calls off a drag, and P ends the pause" {
  tab = take_stage()
  tab.finger_down(css(".stage"), 450.0, 200.0)
  tab.press("p")
  expect tab.is_visible("Carry on")
  tab.press("p")
  wait(400ms)
  tab.finger_up()
  expect tab.is_visible("13 pieces to go")
  click_at(tab, 0.0, 3.0)
  expect tab.is_visible("12 pieces to go")
}

test "a finger that was on the stage before a pause presses nothing on the card" {
  set_time_limit(120s)
  tab = take_stage()
  tab.press("p")
  for button in tab.bounding_boxes(css("dialog button")) {
    tab.press("p")
    tab.finger_down(css(".stage"), button.x + 20.0, button.y + 10.0)
    tab.press("p")
    tab.finger_up()
    wait(100ms)
    expect tab.is_visible("Carry on")
  }
}

test "a ghost shows where the piece would land" {
  tab = take_stage()
  aim_at(tab, 1.5, 3.0)
  wait(200ms)
  expect color_at(tab, 1.2, 0.81).r > color_at(tab, -1.2, 0.81).r + 30
}

test "chevrons rise over the drum that's about to strike, and over no other" {
  tab = take_stage()
  click_at(tab, 1.5, 3.0)
  wait(800ms)
  expect color_at(tab, -2.0, 0.15).r < 100
  wait(900ms)
  expect color_at(tab, -2.0, 0.15).r > 200 and color_at(tab, -1.0, 0.15).r < 100
}

// The periods of the drums that have a chevron of their own color just above the head.
fn drums_with_chevrons(tab: BrowserTab) -> List<Int> {
  colors = [(242, 112, 90), (245, 184, 61), (127, 208, 138), (98, 184, 240), (199, 146, 234)]
  [2, 3, 4, 5, 6].filter(period => {
    [0.12, 0.15, 0.18, 0.21, 0.24].any(y => {
      color = color_at(tab, F64(period - 4), y)
      (color.r, color.g, color.b) == colors[period - 2]
    })
  })
}

test "each of the five drums shows chevrons before it strikes, even from behind a piano" {
  set_time_limit(120s)
  tab = take_stage()
  click_at(tab, 1.0, 3.0)
  wait(1200ms)
  click_at(tab, -1.5, 3.0)
  wait(300ms)
  coming: List<List<Int>> = [[2], [3], [2, 4], [5], [2, 3, 6], []]
  for drums in coming {
    expect drums_with_chevrons(tab) == drums
    wait(1s)
  }
}

// A line of pixels through each drum's label.
fn labels(tab: BrowserTab) -> List<List<Int>> {
  [-2.0, -1.0, 0.0, 1.0, 2.0].map(middle => {
    List.filled_by(8, step => color_at(tab, middle - 0.28 + 0.03 * F64(step), -0.41).g)
  })
}

test "a table changes the loads that are painted on the two drums under its legs, and no others" {
  tab = take_stage()
  bare = labels(tab)
  click_at(tab, -1.0, 3.0)
  wait(300ms)
  laden = labels(tab)
  expect List.filled_by(5, index => laden[index] != bare[index])
    == [true, false, true, false, false]
}

test "Space sets the piece down after a click on the placards above the stage" {
  tab = take_stage()
  tab.resize(700, 705)
  tab.point_at(css(".hall"), 100.0, 20.0)
  tab.pointer_down()
  tab.pointer_up()
  tab.press("space")
  expect tab.is_visible("12 pieces to go")
}

test "every key of the game works while nothing has the focus" {
  tab = take_stage()

  // This is the gap between two of the toolbar's buttons.
  pause = tab.bounding_box("Pause")
  tab.point_at(css(".hall"), pause.x - 2.0, pause.y + 10.0)
  tab.pointer_down()
  tab.pointer_up()
  expect not tab.is_focused(css(".stage"))

  // The table goes on its end, far enough to the right to be on the five-drum.
  for key in ["r"] + List.filled(12, "right") + [each("space", "enter")] { tab.press(key) }
  wait(150ms)
  expect text_of(tab, ".height").starts_with("1.8")
  expect not text_of(tab, ".loads li").contains("Drum 5: 0 kg")
  tab.press("h")
  expect tab.attribute("Hurry", "aria-pressed") == "true"
  tab.press("p")
  expect tab.is_visible("Carry on")
}

test "a button that has the focus keeps Space and Enter for itself" {
  tab = take_stage()
  tab.press_in("Mute", each("space", "enter"))
  expect tab.is_visible("Unmute") and tab.is_visible("13 pieces to go")
}

test "case 2: Hurry switches off as the next piece comes to hand" {
  set_time_limit(120s)
  tab = open_night_until(2500ms)
  click_at(tab, 0.0, 3.0)
  wait(500ms)
  tab.click("Hurry")
  wait(700ms)
  click_at(tab, 0.0, 3.0)
  expect text_of(tab, ".dial span") == "5" and tab.attribute("Hurry", "aria-pressed") == "true"
  wait(700ms)
  expect is_holding(tab, "trunk") and tab.attribute("Hurry", "aria-pressed") == "false"
  expect text_of(tab, ".time-left") == "6.0 counts left" and text_of(tab, ".height") == "2.00 m"
  wait(2s)
  expect text_of(tab, ".time-left") == "4.0 counts left"
}

test "case 5: a drag that was holding a withdrawn piece sets nothing down, and the next is upright" {
  set_time_limit(120s)
  tab = open_night_until(6200ms)
  tab.press("r")
  tab.finger_down(css(".stage"), 600.0, 200.0)
  wait(2300ms)
  tab.finger_up()
  expect is_holding(tab, "trunk") and text_of(tab, ".lost-property li") == "piano"
  tab.finger_down(css(".stage"), 600.0, 200.0)
  tab.finger_up()
  wait(300ms)
  expect not is_holding(tab, "trunk") and text_of(tab, ".height") == "1.43 m"
}

test "a drag that begins after a withdrawal sets the next piece down" {
  set_time_limit(120s)
  tab = open_night_until(7500ms)
  tab.finger_down(css(".stage"), 600.0, 200.0)
  wait(1s)
  expect is_holding(tab, "trunk")
  tab.finger_up()
  expect not is_holding(tab, "trunk")
}

test "case 5: after a pause at 6.5, I have half a count, and can use it from the first moment" {
  set_time_limit(4m)
  tab = open_night_until(6500ms)
  tab.press("p")
  tab.set_frame_rate(1)
  wait(1m)
  tab.set_frame_rate(10)
  wait(1s)
  expect text_of(tab, ".time-left") == "0.5 counts left"
  tab.click("Carry on")
  wait(each(100ms, 400ms))
  tab.finger_down(css(".stage"), 600.0, 100.0)
  tab.finger_up()
  wait(1s)
  expect text_of(tab, ".height") == "2.00 m" and tab.is_visible("Nothing is lost.")
}

test "a double click on Carry on doesn't set a piece down, though a drag from that spot does" {
  set_time_limit(120s)
  tab = open_night_until(1500ms)
  tab.press("p")
  button = tab.bounding_box("Carry on")
  (x, y) = (button.x + button.width / 2.0, button.y + button.height / 2.0)
  tab.click("Carry on")
  wait(100ms)
  tab.point_at(css(".stage"), x + 3.0, y)
  tab.pointer_down()
  tab.pointer_up()
  expect is_holding(tab, "piano")
  tab.finger_down(css(".stage"), x, y)
  tab.finger_move(css(".stage"), x, y - 100.0)
  tab.finger_up()
  expect not is_holding(tab, "piano")
}
