// What Hurry does to the count, and when it switches off.
import test_tabs { wait }
import ./helpers { click_at, is_holding, open_night_until, take_stage, text_of }

with test_tabs

test "a hurried band plays three counts a second, and slows down for the ending" {
  set_time_limit(4m)
  tab = take_stage()
  expect tab.is_disabled("Hurry")
  click_at(tab, 0.0, 3.0)
  tab.click("Hurry")
  wait(1200ms)
  expect text_of(tab, ".dial span") == "3"
  tab.set_frame_rate(5)
  wait(19200ms)
  expect text_of(tab, ".dial span") == "58" and tab.is_disabled("Hurry")
}

test "Hurry switches off as the next piece comes to hand" {
  set_time_limit(120s)
  tab = open_night_until(2500ms)
  click_at(tab, 0.0, 3.0)
  wait(500ms)
  tab.click("Hurry")
  wait(700ms)
  click_at(tab, 0.0, 3.0)
  expect text_of(tab, ".dial span") == "5" and tab.attribute("Hurry", "aria-pressed") == "true"
  wait(700ms)
  expect is_holding(tab, "trunk") and tab.attribute("Hurry", "aria-pressed") == "false"
  expect text_of(tab, ".time-left") == "6.0 counts left" and text_of(tab, ".height") == "2.00 m"
  wait(2s)
  expect text_of(tab, ".time-left") == "4.0 counts left"
}
