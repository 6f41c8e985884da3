import test_tabs { css, wait }
import ./helpers {
  aim_at, click_at, has_furniture_at, is_holding, loads, open_hall, open_night_until, take_stage,
  text_of,
}

with test_tabs

test "a click sets the piece down under the pointer, and the next comes a count later" {
  tab = take_stage()
  click_at(tab, -1.5, 3.0)
  aim_at(tab, 0.0, 3.0)
  wait(500ms)
  expect has_furniture_at(tab, -1.4) and not has_furniture_at(tab, 1.4)
  expect tab.is_disabled("Turn")
  wait(700ms)
  expect tab.is_enabled("Turn")
}

test "a finger sets the piece down when it's lifted, but not if it's interrupted" {
  tab = take_stage()
  tab.finger_down(css(".stage"), 450.0, 200.0)
  tab.cancel_touch()
  expect tab.is_enabled("Turn")
  tab.finger_down(css(".stage"), 450.0, 200.0)
  tab.finger_move(css(".stage"), 750.0, 200.0)

  // A second finger neither moves the piece nor drops it.
  tab.finger_down(css(".stage"), 450.0, 200.0, finger: 2)
  tab.finger_up(finger: 2)
  expect tab.is_enabled("Turn")
  tab.finger_up()
  wait(500ms)
  expect has_furniture_at(tab, 1.6) and not has_furniture_at(tab, -1.4)
}

test "a finger holds the piece 60 pixels higher than a mouse does" {
  set_time_limit(120s)
  tab = take_stage()
  click_at(tab, 0.0, 3.0)
  wait(1200ms)
  click_at(tab, -2.0, 3.0)
  wait(6s)

  // From 0.35 m the trunk goes under the table, and from 0.95 m it goes on top.
  is_finger = each(false, true)
  if is_finger {
    tab.finger_down(css(".stage"), 600.0, 425.0)
    tab.finger_up()
  } else {
    click_at(tab, 0.0, 0.35)
  }

  wait(300ms)
  expect (text_of(tab, ".height"), loads(tab)[2])
    == if is_finger { ("1.43 m", 0) } else { ("1.15 m", 90) }
}

test "a right-click and the Turn button each stand the table on its end" {
  tab = take_stage()
  if each(true, false) { tab.right_click(css(".stage")) } else { tab.click("Turn") }
  click_at(tab, 0.0, 3.0)
  wait(150ms)
  expect text_of(tab, ".height").starts_with("1.8")
}

test "a click with Control, which is a Mac's right-click, turns the piece and doesn't drop it" {
  tab = take_stage()
  tab.key_down("ctrl")
  click_at(tab, 0.0, 3.0)
  tab.key_up("ctrl")
  expect text_of(tab, ".to-come") == "13 pieces to go"
  click_at(tab, 0.0, 3.0)
  wait(150ms)
  expect text_of(tab, ".height").starts_with("1.8")
}

test "turning doesn't set the piece down, and Space still does afterward" {
  tab = take_stage()
  aim_at(tab, 0.0, 3.0)
  tab.right_click(css(".stage"))
  tab.click("Turn")
  expect tab.is_enabled("Turn")
  tab.press("space")
  expect tab.is_disabled("Turn")
}

test "a double click sets down only one piece" {
  tab = take_stage()
  click_at(tab, 0.0, 3.0)
  click_at(tab, 0.0, 3.0)
  expect text_of(tab, ".to-come") == "12 pieces to go"
}

test "a double click on the playbill's button doesn't throw the first piece away" {
  tab = open_hall()
  tab.click("Rehearsal")
  wait(100ms)
  click_at(tab, -4.0, 0.4)
  expect tab.is_visible("13 pieces to go")
}

test "a double click on Carry on doesn't set a piece down, though a drag from that spot does" {
  set_time_limit(120s)
  tab = open_night_until(1500ms)
  tab.press("p")
  button = tab.bounding_box("Carry on")
  (x, y) = (button.x + button.width / 2.0, button.y + button.height / 2.0)
  tab.click("Carry on")
  wait(100ms)
  tab.point_at(css(".stage"), x + 3.0, y)
  tab.pointer_down()
  tab.pointer_up()
  expect is_holding(tab, "piano")
  tab.finger_down(css(".stage"), x, y)
  tab.finger_move(css(".stage"), x, y - 100.0)
  tab.finger_up()
  expect not is_holding(tab, "piano")
}
