import test_tabs { css, wait }
import ./helpers { build_until_flash, click_at, color_at, open_hall, take_stage, text_of }

with test_tabs

test "a first show sets the record, its paper can be saved, and an encore starts afresh" {
  set_time_limit(4m)
  tab = take_stage()
  build_until_flash(tab)
  wait(9s)
  expect text_of(tab, ".result .height") == "2.00 m" and tab.is_visible("It stuck the landing.")
  expect tab.is_visible("A new house record!")
  tab.click("Save the front page")
  wait(1s)
  expect tab.downloads().map(file => file.name) == ["still-standing-at-sixty.png"]
  tab.click("Encore")
  wait(2s)
  expect text_of(tab, ".dial span") == "0" and tab.is_visible("13 pieces to go")
  expect tab.count(css(".newspaper")) == 0

  // The record is a brass line on the backdrop.
  expect color_at(tab, -1.5, 2.0).r > 200 and color_at(tab, -1.5, 1.9).r < 100
  tab.reload()
  expect tab.is_visible("House record: 2.00 m")
}

test "a tower that falls scores only what's left, and leaves a higher record as it was" {
  set_time_limit(4m)
  tab = take_stage()

  // This record is below the tower that goes up, and above what's left of it.
  tab.store(:local, "best", "145")
  click_at(tab, 1.0, 3.0)
  tab.set_frame_rate(4)
  wait(59700ms)

  // The piano goes on the very end of the table, too late to fall off before sixty.
  click_at(tab, 2.5, 3.0)
  wait(12s)
  expect text_of(tab, ".result .height") == "0.85 m"
  expect not tab.is_visible("It stuck the landing.")
  expect tab.is_visible("House record: 1.45 m") and not tab.is_visible("A new house record!")
  expect tab.stored(:local, "best") == "145"
}

test "a record that can't be read is ignored" {
  tab = open_hall()
  tab.store(:local, "best", "tall")
  tab.reload()
  expect tab.is_visible("Rehearsal") and not tab.screen().contains("House record")
}

test "a show can be started over from the pause" {
  tab = take_stage()
  tab.press("space")
  wait(1500ms)
  tab.press("p")
  tab.click("Start over")
  expect text_of(tab, ".dial span") == "0" and tab.is_visible("13 pieces to go")
  tab.press("space")
  expect tab.is_visible("12 pieces to go")
}
