import test_tabs { css, open_tab, wait }

with test_tabs

test "the stage fills the window, with a red curtain at its side" {
  tab = open_tab("/")
  tab.resize(1280, 800)
  wait(100ms)
  expect tab.bounding_box(css(".stage")).height == 800.0
  curtain = tab.color_at(css(".stage"), 15.0, 100.0)
  expect curtain.r > 2 * curtain.g
}
