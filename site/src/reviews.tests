import test_tabs { BrowserTab, css, wait }
import ./helpers { build_for_twelve, take_stage, text_of }

with test_tabs

// While the tower is low, the camera shows everything from 2.45 m below the drums to `ceiling`.
fn has_line_at(tab: BrowserTab, height: F64, ceiling: F64) -> Bool {
  y = 705.0 * (ceiling - height) / (ceiling + 2.45)
  [400.0, 900.0].all(x => {
    color = tab.color_at(css(".stage"), x, y)
    color.r > 240 and color.b > 180 and color.g < 180
  })
}

test "case 3: the mark for twelve is told on thirteen, with its star" {
  set_time_limit(4m)
  tab = take_stage(kind: "Opening night")
  build_for_twelve(tab)
  wait(1s)
  expect text_of(tab, ".dial span") == "12" and text_of(tab, ".mark") == ""
  expect tab.name_of(css(".stars")) == "no stars out of four"
  expect tab.is_visible("Critics want 3.00 m on twelve")
  wait(1s)
  expect text_of(tab, ".mark") == "Mark for twelve: 4.23 m. A star!"
  expect tab.is_visible("Critics want 5.00 m on twenty")
  wait(8s)
  expect text_of(tab, ".mark") == "Mark for twenty: 4.23 m. No star."
  expect tab.name_of(css(".stars")) == "one star out of four"
  expect tab.count(css(".star")) == 4 and tab.count(css(".star.earned")) == 1
}

test "each target is a line across the stage, which is in view from its first frame" {
  set_time_limit(4m)
  tab = take_stage(kind: "Opening night")
  expect has_line_at(tab, 3.0, 4.6)
  tab.set_frame_rate(4)
  tab.press("space")
  for (time, count, height) in [(12500ms, "13", 5.0), (7500ms, "21", 7.0), (9500ms, "31", 9.0)] {
    wait(time)
    expect text_of(tab, ".dial span") != count
    while text_of(tab, ".dial span") != count { wait(250ms) }
    expect has_line_at(tab, height, height + 0.6)
  }
}

test "case 8: a rehearsal has no line, no stars and no lost property" {
  tab = take_stage()
  expect not has_line_at(tab, 3.0, 4.6)
  expect tab.count(css(".reviews, .lost-property, .time-left")) == 0
}
