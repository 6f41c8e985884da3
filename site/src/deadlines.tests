import test_tabs { BrowserTab, css, wait }
import ./helpers { aim_at, open_night_until }

with test_tabs

// The color of the tag, beside its number, while the piano is held 2 m above the middle drum.
fn tag_color(tab: BrowserTab) -> (Int, Int, Int) {
  color = tab.color_at(css(".stage"), 600.0 - 17.0, 174.0)
  (color.r, color.g, color.b)
}

test "the tag on the rope is red for the last count, and cream again after More time" {
  set_time_limit(120s)
  cream = (247, 236, 210)
  red = (242, 112, 90)
  tab = open_night_until(5800ms)
  aim_at(tab, 0.0, 2.0)
  wait(100ms)
  expect tab.is_visible("1.1 counts left") and tag_color(tab) == cream
  wait(100ms)
  expect tab.is_visible("1.0 counts left") and tag_color(tab) == red
  tab.press("t")
  wait(100ms)
  expect tag_color(tab) == cream
}
