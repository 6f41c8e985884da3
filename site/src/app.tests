import test_tabs { becomes_true, css, open_tab, wait }
import ./helpers { open_hall, text_of }

with test_tabs

test "the first show in README.md scores 2.58 m, whichever piece follows the table" {
  set_time_limit(4m)
  (tab, order) = (open_hall(), each("table 28 kg, piano", "table 28 kg, trunk"))
  tab.set_frame_rate(4)
  for key in ["tab", "enter"] { tab.press(key) }
  while not text_of(tab, ".waiting li").starts_with(order) {
    for key in ["p", "tab", "enter"] { tab.press(key) }
  }

  for _ in 0..3 {
    tab.press("space")
    wait(1500ms)
  }

  expect becomes_true(1s, () => text_of(tab, ".height") == "2.58 m")
  wait(60s)
  expect becomes_true(25s, () => tab.is_visible("Encore"))
  expect text_of(tab, ".result .height") == "2.58 m"
}

test "the stage fills the window, with a red curtain at its side" {
  tab = open_tab("/")
  tab.resize(1280, 800)
  wait(100ms)
  expect tab.bounding_box(css(".stage")).height == 800.0
  curtain = tab.color_at(css(".stage"), 15.0, 100.0)
  expect curtain.r > 2 * curtain.g
}

// camera.tests has the same two shapes.
test "the placards are beside the stage just in a window that's wider than 5 by 4" {
  tab = open_tab("/")
  for (width, is_beside) in [(1000, false), (1001, true)] {
    tab.resize(width, 800)
    expect (tab.bounding_box(css(".stage")).height == 800.0) == is_beside
  }
}

test "on a phone, nothing covers the stage or runs off the side" {
  tab = open_tab("/")
  tab.resize(360, 700)
  tab.click("Rehearsal")
  stage = tab.bounding_box(css(".stage"))
  for placard in tab.bounding_boxes(css(".placard")) {
    expect placard.y + placard.height <= stage.y
  }

  for button in tab.bounding_boxes(css(".toolbar button")) {
    expect button.x >= 0.0 and button.x + button.width <= 360.0
  }
}

test "clicking and typing at random breaks nothing" {
  set_time_limit(4m)
  tab = open_tab("/")
  tab.set_frame_rate(2)
  tab.run_random_steps(40)
}

test "an opening night fits a phone with twelve pieces in lost property, and covers nothing" {
  set_time_limit(4m)
  tab = open_tab("/")
  tab.resize(390, 664)
  tab.set_frame_rate(4)
  tab.click("Opening night")
  tab.press("space")
  wait(59750ms)
  expect tab.count(css(".lost-property li")) == 12
  stage = tab.bounding_box(css(".stage"))
  expect stage.height > 350.0
  for box in tab.bounding_boxes(css(".placard, .placard p, .placard li:not(.loads *)")) {
    expect box.y + box.height <= stage.y + 0.5 and box.x >= 0.0 and box.x + box.width <= 390.0
  }
}

test "the five buttons stay clear of the tower and of a tally that has three pieces in it" {
  set_time_limit(4m)
  tab = open_tab("/")
  tab.set_frame_rate(4)
  tab.click("Opening night")
  tab.click("Mute")
  tab.press("space")
  wait(12s)
  tab.press("t")
  wait(1500ms)
  expect tab.count(css(".waiting li")) == 4
  for (width, height) in [
    (390, 664), (390, 844), (320, 640), (541, 1100), (681, 1200), (844, 390),
  ] {
    tab.resize(width, height)
    (stage, tally) = (tab.bounding_box(css(".stage")), tab.bounding_box(css(".tally")))
    buttons = tab.bounding_boxes(css(".toolbar button"))
    expect buttons.size == 5
    for button in buttons {
      expect button.x >= 0.0 and button.x + button.width <= F64(width)
      expect button.y + button.height <= F64(height) and not button.overlaps(tally)

      // A wide window has its buttons over the footlights, and an upright one has them below.
      expect button.y >= stage.y + stage.height - (if width < height { 10.0 } else { 45.0 })
    }

    for item in tab.bounding_boxes(css(".waiting li")) {
      expect item.x >= tally.x and item.x + item.width <= tally.x + tally.width
    }
  }
}
