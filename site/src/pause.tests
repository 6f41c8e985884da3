// What a pause holds, and what it calls off. keys.tests has the keys that begin and end one.
import test_tabs { css, wait }
import ./helpers { click_at, is_holding, loads, open_night_until, take_stage, text_of }

with test_tabs

test "a pause holds the count" {
  tab = take_stage()
  click_at(tab, 0.0, 3.0)
  wait(2500ms)
  tab.press("escape")
  wait(3s)
  expect tab.is_visible("The band is holding at 2.")
  tab.press("escape")
  wait(1s)
  expect text_of(tab, ".dial span") == "3"
}

test "no beats go by while the tab is hidden" {
  tab = take_stage()
  click_at(tab, 0.0, 3.0)
  wait(1300ms)
  tab.hide()
  wait(30s)
  tab.show()
  wait(200ms)
  expect text_of(tab, ".dial span") == "1"
}

test "after a pause at 6.5, I have half a count, and can use it from the first moment" {
  set_time_limit(4m)
  tab = open_night_until(6500ms)
  tab.press("p")
  tab.set_frame_rate(1)
  wait(1m)
  tab.set_frame_rate(10)
  wait(1s)
  expect text_of(tab, ".time-left") == "0.5 counts left"
  tab.click("Carry on")
  wait(each(100ms, 400ms))
  tab.finger_down(css(".stage"), 600.0, 100.0)
  tab.finger_up()
  wait(1s)
  expect text_of(tab, ".height") == "2.00 m" and tab.is_visible("Nothing is lost.")
}

test "a pause calls off a drag, and P ends the pause" {
  tab = take_stage()
  tab.finger_down(css(".stage"), 450.0, 200.0)
  tab.press("p")
  expect tab.is_visible("Carry on")
  tab.press("p")
  wait(400ms)
  tab.finger_up()
  expect tab.is_visible("13 pieces to go")
  click_at(tab, 0.0, 3.0)
  expect tab.is_visible("12 pieces to go")
}

test "a finger that was on the stage before a pause presses nothing on the card" {
  set_time_limit(120s)
  tab = take_stage()
  tab.press("p")
  for button in tab.bounding_boxes(css("dialog button")) {
    tab.press("p")
    tab.finger_down(css(".stage"), button.x + 20.0, button.y + 10.0)
    tab.press("p")
    tab.finger_up()
    wait(100ms)
    expect tab.is_visible("Carry on")
  }
}

test "an arrow that's let go during a pause doesn't glide on afterward" {
  tab = take_stage()
  tab.key_down("right")
  tab.press("p")
  tab.key_up("right")
  tab.click("Carry on")
  wait(2s)
  tab.press("space")
  wait(300ms)
  expect loads(tab) == [0, 14, 0, 14, 0]
}

test "a show can be started over from the pause" {
  tab = take_stage()
  tab.press("space")
  wait(1500ms)
  tab.press("p")
  tab.click("Start over")
  expect text_of(tab, ".dial span") == "0" and tab.is_visible("13 pieces to go")
  tab.press("space")
  expect tab.is_visible("12 pieces to go")
}

test "Start over forgets Hurry and the turn of the piece in hand" {
  set_time_limit(120s)
  tab = take_stage()
  click_at(tab, 0.0, 3.0)
  wait(1200ms)
  tab.press("r")
  tab.press("h")
  expect is_holding(tab, "piano") and tab.attribute("Hurry", "aria-pressed") == "true"
  tab.press("p")
  tab.click("Start over")
  expect is_holding(tab, "table")
  tab.press("space")
  wait(1500ms)
  expect text_of(tab, ".dial span") == "1" and tab.attribute("Hurry", "aria-pressed") == "false"
  expect text_of(tab, ".height") == "0.85 m"
}
