// More time on the page. toolbar.tests taps it by finger, and rules/more_time.tests has its rules.
import test_tabs { css, wait }
import ./helpers {
  click_at, has_extensions_left, is_holding, more_time, open_night_until, take_stage, text_of,
}

with test_tabs

test "T adds two counts at once, and the next piece keeps its deadline" {
  set_time_limit(120s)
  tab = open_night_until(5s)
  expect tab.is_visible("2.0 counts left") and has_extensions_left(tab, 3)
  tab.press("t")
  expect tab.is_visible("4.0 counts left") and has_extensions_left(tab, 2)
  wait(3900ms)
  expect is_holding(tab, "piano")
  wait(100ms)
  expect text_of(tab, ".lost-property li") == "piano"
  wait(1s)
  expect is_holding(tab, "trunk") and tab.is_visible("3.0 counts left")
}

test "two clicks go to one piece, and a third would rob the next" {
  set_time_limit(120s)
  tab = open_night_until(3s)
  tab.double_click(more_time())
  expect tab.is_visible("8.0 counts left")
    and has_extensions_left(tab, 1)
    and tab.is_disabled(more_time())
  tab.press("t")
  expect tab.is_visible("8.0 counts left") and has_extensions_left(tab, 1)
  wait(6500ms)
  tab.press("space")
  wait(1s)
  expect is_holding(tab, "trunk") and tab.is_visible("2.5 counts left")
}

test "there's no fourth extension, until Start over or an encore" {
  set_time_limit(4m)
  tab = open_night_until(1s)
  tab.set_frame_rate(4)

  // The pieces that arrive on 1, 23 and 31 are in hand from 1, 26 and 36.
  for time in [0s, 25500ms, 10s] {
    wait(time)
    tab.press("t")
  }

  // The one that arrived on 37 could otherwise have had more time.
  wait(4s)
  tab.press("t")
  expect has_extensions_left(tab, 0)
    and tab.is_disabled(more_time())
    and tab.is_visible("2.5 counts left")
  if each(true, false) {
    tab.press("p")
    tab.click("Start over")
  } else {
    wait(35s)
    tab.click("Encore")
  }

  expect has_extensions_left(tab, 3)
}

test "More time isn't spent on the first piece, in a pause, or with an empty hand" {
  set_time_limit(120s)
  tab = take_stage(kind: "Opening night")
  expect tab.is_disabled(more_time())
  tab.press("t")
  click_at(tab, 0.0, 3.0)
  wait(2s)
  expect tab.is_enabled(more_time())
  tab.press("p")
  expect tab.attribute(more_time(), "disabled") is not none
  tab.press("t")
  tab.click("Carry on")
  wait(500ms)
  tab.press("space")
  wait(1500ms)
  expect tab.is_disabled(more_time())
  tab.press("t")
  wait(3s)
  expect has_extensions_left(tab, 3)
    and is_holding(tab, "trunk")
    and tab.is_visible("6.0 counts left")
}

test "after More time, a drag carries on past the old deadline" {
  set_time_limit(120s)
  tab = open_night_until(6200ms)
  tab.finger_down(css(".stage"), 600.0, 200.0)
  wait(300ms)
  tab.press("t")
  wait(2s)
  tab.finger_up()
  wait(300ms)
  expect text_of(tab, ".height") == "2.00 m" and tab.is_visible("Nothing is lost.")
}

test "More time leaves Hurry as it is, and a T that's held down is spent once" {
  set_time_limit(120s)
  tab = open_night_until(1500ms)
  is_hurried = each(true, false)
  if is_hurried { tab.press("h") }
  tab.key_down("t")
  tab.key_repeat("t")
  tab.key_up("t")
  wait(100ms)
  expect has_extensions_left(tab, 2) and tab.attribute("Hurry", "aria-pressed") == "{is_hurried}"
}

test "a rehearsal has no More time button, and T changes nothing" {
  tab = take_stage()
  click_at(tab, 0.0, 3.0)
  wait(1500ms)
  before = tab.screen()
  tab.press("t")
  expect tab.screen() == before and text_of(tab, ".toolbar button") == "Turn, Hurry, Pause, Mute"
}
