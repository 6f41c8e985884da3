import test_tabs { BrowserTab, becomes_true, css, wait }
import ./helpers {
  build_for_twelve, build_until_flash, click_at, color_at, loads, open_hall, take_stage, text_of,
}

with test_tabs

test "a first show sets the record, its paper can be saved, and an encore starts afresh" {
  set_time_limit(4m)
  tab = take_stage()
  build_until_flash(tab)
  wait(9s)
  expect text_of(tab, ".result .height") == "2.00 m" and tab.is_visible("It stuck the landing.")
  expect tab.is_visible("A new house record!")
  tab.click("Save the front page")
  wait(1s)
  expect tab.downloads().map(file => file.name) == ["still-standing-at-sixty.png"]
  tab.click("Encore")
  wait(2s)
  expect text_of(tab, ".dial span") == "0" and tab.is_visible("13 pieces to go")
  expect tab.count(css(".newspaper")) == 0

  // The record is a brass line on the backdrop.
  expect color_at(tab, -1.5, 2.0).r > 200 and color_at(tab, -1.5, 1.9).r < 100
  tab.reload()
  expect tab.is_visible("House record: 2.00 m")
}

test "a tower that falls scores only what's left, and leaves a higher record as it was" {
  set_time_limit(4m)
  tab = take_stage()

  // This record is below the tower that goes up, and above what's left of it.
  tab.store(:local, "best", "145")
  click_at(tab, 1.0, 3.0)
  tab.set_frame_rate(4)
  wait(59700ms)

  // The piano goes on the very end of the table, too late to fall off before sixty.
  click_at(tab, 2.5, 3.0)
  wait(12s)
  expect text_of(tab, ".result .height") == "0.85 m"
  expect not tab.is_visible("It stuck the landing.")
  expect tab.is_visible("House record: 1.45 m") and not tab.is_visible("A new house record!")
  expect tab.stored(:local, "best") == "145"
}

test "a score that equals the record isn't a new one, and an encore has the camera back in the middle" {
  set_time_limit(4m)
  tab = take_stage()
  tab.resize(390, 664)
  tab.store(:local, "best", "85")
  tab.set_frame_rate(4)
  tab.press("space")
  wait(65s)
  expect becomes_true(25s, () => tab.is_visible("Encore"))
  expect text_of(tab, ".result .height") == "0.85 m"
  expect tab.is_visible("House record: 0.85 m") and not tab.is_visible("A new house record!")
  tab.click("Encore")
  wait(500ms)
  tab.tap(css(".stage"))
  wait(500ms)

  // The table's legs are on the three-drum and the five-drum.
  expect loads(tab) == [0, 14, 0, 14, 0]
}

test "a record that can't be read is ignored" {
  tab = open_hall()
  tab.store(:local, "best", "tall")
  tab.reload()
  expect tab.is_visible("Rehearsal") and not tab.screen().contains("House record")
}

// How many of the front page's four stars are filled in red. The sheet is 900 by 1200 units.
fn printed_stars(tab: BrowserTab) -> Int {
  sheet = tab.bounding_box(css(".newspaper"))
  [685.0, 733.0, 781.0, 829.0].count(x => {
    color = tab.color_at(css(".newspaper"), x * sheet.width / 900.0, 870.0 * sheet.height / 1200.0)
    color.r > 140 and color.g < 80
  })
}

test "an opening night's result has its marks, its paper has its stars, and its records are its own" {
  set_time_limit(4m)
  tab = take_stage(kind: "Opening night")
  tab.store(:local, "best", "610")
  tab.store(:local, "opening_night", `{"height":100,"stars":2}`)
  build_for_twelve(tab)
  wait(51s)
  expect not tab.name_of(css(".newspaper")).contains("critics")
  expect becomes_true(25s, () => tab.is_visible("Encore"))
  wait(1s)
  expect tab.texts(css(".marks li")) == [
    "twelve 4.23 m of 3.00 m (a star)",
    "twenty 4.23 m of 5.00 m (no star)",
    "thirty 4.23 m of 7.00 m (no star)",
    "score 4.23 m of 9.00 m (no star)",
  ]
  expect tab.is_visible("A new house record!")
  expect tab.name_of(css(".newspaper")).ends_with("The critics give one star out of four.")
  expect printed_stars(tab) == 1
  tab.click("Playbill")
  expect tab.count(css(".newspaper")) == 0
  tab.reload()
  expect text_of(tab, ".offer p")
    == "House record: 4.23 m, Best: two stars out of four, House record: 6.10 m"
}

test "a night's stars count even with a lower score, but not if it's started over" {
  set_time_limit(4m)
  tab = take_stage(kind: "Opening night")
  tab.store(:local, "opening_night", `{"height":900,"stars":0}`)
  build_for_twelve(tab)
  wait(2s)
  expect tab.count(css(".star.earned")) == 1
  if each(true, false) {
    tab.press("p")
    tab.click("Start over")
    expect tab.stored(:local, "opening_night") == `{"height":900,"stars":0}`
  } else {
    wait(55s)
    expect becomes_true(25s, () => tab.is_visible("House record: 9.00 m"))
    expect tab.stored(:local, "opening_night") == `{"height":900,"stars":1}`
    tab.click("Encore")
  }

  expect tab.is_visible("No deadline") and tab.name_of(css(".stars")) == "no stars out of four"
  expect tab.stored(:local, "best") is none
}
