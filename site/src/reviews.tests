import test_tabs { BrowserTab, TestColor, css, wait }
import ./helpers {
  aim_at, build_for_twelve, color_at, is_holding, open_night_until, take_stage, text_of,
}

with test_tabs

// While the tower is low, the camera shows everything from 2.45 m below the drums to `ceiling`.
fn has_line_at(tab: BrowserTab, height: F64, ceiling: F64) -> Bool {
  y = 705.0 * (ceiling - height) / (ceiling + 2.45)
  [400.0, 900.0].all(x => is_pink(tab.color_at(css(".stage"), x, y)))
}

fn is_pink(color: TestColor) -> Bool { color.r > 240 and color.b > 180 and color.g < 180 }
fn is_cream(color: TestColor) -> Bool { (color.r, color.g, color.b) == (247, 236, 210) }

test "the mark for twelve is told on thirteen, with its star" {
  set_time_limit(4m)
  tab = take_stage(kind: "Opening night")
  build_for_twelve(tab)
  wait(1s)
  expect text_of(tab, ".dial span") == "12" and text_of(tab, ".mark") == ""
  expect tab.name_of(css(".stars")) == "no stars out of four"
  expect tab.is_visible("Critics want 3.00 m on twelve")
  wait(1s)
  expect text_of(tab, ".mark") == "Mark for twelve: 4.23 m. A star!"
  expect tab.is_visible("Critics want 5.00 m on twenty")
  wait(8s)
  expect text_of(tab, ".mark") == "Mark for twenty: 4.23 m. No star."
  expect tab.name_of(css(".stars")) == "one star out of four"
  expect tab.count(css(".star")) == 4 and tab.count(css(".star.earned")) == 1
}

test "each target is a line across the stage, which is in view from its first frame" {
  set_time_limit(4m)
  tab = take_stage(kind: "Opening night")
  expect has_line_at(tab, 3.0, 4.6)
  tab.set_frame_rate(4)
  tab.press("space")
  for (time, count, height) in [(12500ms, "13", 5.0), (7500ms, "21", 7.0), (9500ms, "31", 9.0)] {
    wait(time)
    expect text_of(tab, ".dial span") != count
    while text_of(tab, ".dial span") != count { wait(250ms) }
    expect has_line_at(tab, height, height + 0.6)
  }
}

test "a rehearsal has no line, no stars and no lost property" {
  tab = take_stage()
  expect not has_line_at(tab, 3.0, 4.6)
  expect tab.count(css(".reviews, .lost-property, .time-left")) == 0
}

// A row of pixels that's as wide as the tag, around `x`.
fn pixels_across(tab: BrowserTab, x: F64, y: F64) -> List<TestColor> {
  List.filled_by(29, step => tab.color_at(css(".stage"), x - 14.0 + F64(step), y))
}

test "the ladder's tag hangs below the critics' words, and neither is covered" {
  set_time_limit(4m)
  tab = open_night_until(1s)
  tab.set_frame_rate(4)
  wait(25500ms)
  for _ in 0..2 { tab.press("t") }
  wait(4500ms)

  // The words run from 606 to 740 at a height of 19 pixels, and the line is at 35.
  for x in [600.0, 670.0] {
    tab.point_at(css(".stage"), x, 1.0)
    wait(250ms)
    expect is_holding(tab, "ladder") and tab.is_visible("Critics want 9.00 m at the end")
    (words, tag) = (pixels_across(tab, x, 19.0), pixels_across(tab, x, 50.0))
    expect words.any(is_pink) and not words.any(is_cream)
    expect is_cream(tag[0]) and is_cream(tag[28]) and not tag.any(is_pink)
    expect tag.any(color => color.r < 60)
  }
}

test "the critics' line passes behind the tag" {
  tab = open_night_until(1500ms)
  aim_at(tab, 0.0, 2.145)
  wait(100ms)
  tag = pixels_across(tab, 600.0, 160.0)
  expect is_pink(color_at(tab, 0.4, 3.0)) and tag.any(is_cream) and not tag.any(is_pink)
}
