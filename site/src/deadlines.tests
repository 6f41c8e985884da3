// What the player sees of a piece's deadline, and what its withdrawal does to a drag.
import test_tabs { BrowserTab, css, wait }
import ./helpers { aim_at, is_holding, open_night_until, text_of }

with test_tabs

test "a drag that was holding a withdrawn piece sets nothing down, and the next is upright" {
  set_time_limit(120s)
  tab = open_night_until(6200ms)
  tab.press("r")
  tab.finger_down(css(".stage"), 600.0, 200.0)
  wait(2300ms)
  tab.finger_up()
  expect is_holding(tab, "trunk") and text_of(tab, ".lost-property li") == "piano"
  tab.finger_down(css(".stage"), 600.0, 200.0)
  tab.finger_up()
  wait(300ms)
  expect not is_holding(tab, "trunk") and text_of(tab, ".height") == "1.43 m"
}

test "a drag that begins after a withdrawal sets the next piece down" {
  set_time_limit(120s)
  tab = open_night_until(7500ms)
  tab.finger_down(css(".stage"), 600.0, 200.0)
  wait(1s)
  expect is_holding(tab, "trunk")
  tab.finger_up()
  expect not is_holding(tab, "trunk")
}

// The color of the tag, beside its number, while the piano is held 2 m above the middle drum.
fn tag_color(tab: BrowserTab) -> (Int, Int, Int) {
  color = tab.color_at(css(".stage"), 600.0 - 17.0, 174.0)
  (color.r, color.g, color.b)
}

test "the tag on the rope is red for the last count, and cream again after More time" {
  set_time_limit(120s)
  cream = (247, 236, 210)
  red = (242, 112, 90)
  tab = open_night_until(5800ms)
  aim_at(tab, 0.0, 2.0)
  wait(100ms)
  expect tab.is_visible("1.1 counts left") and tag_color(tab) == cream
  wait(100ms)
  expect tab.is_visible("1.0 counts left") and tag_color(tab) == red
  tab.press("t")
  wait(100ms)
  expect tag_color(tab) == cream
}
