import test_tabs { css, wait }
import ./helpers { click_at, loads, take_stage, text_of }

with test_tabs

test "a finger holds the piece 60 pixels higher than a mouse does" {
  set_time_limit(120s)
  tab = take_stage()
  click_at(tab, 0.0, 3.0)
  wait(1200ms)
  click_at(tab, -2.0, 3.0)
  wait(6s)

  // From 0.35 m the trunk goes under the table, and from 0.95 m it goes on top.
  is_finger = each(false, true)
  if is_finger {
    tab.finger_down(css(".stage"), 600.0, 425.0)
    tab.finger_up()
  } else {
    click_at(tab, 0.0, 0.35)
  }

  wait(300ms)
  expect (text_of(tab, ".height"), loads(tab)[2])
    == if is_finger { ("1.43 m", 0) } else { ("1.15 m", 90) }
}
